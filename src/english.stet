// Guesses a word's part of speech from its spelling, with lists of the words that claims use most.
// Every word here is in lower case.

pub type Class =
  | definite    // the, said
  | indefinite  // a, another
  | determiner  // each, its
  | preposition
  | conjunction
  | auxiliary   // is, may
  | connective  // wherein, so
  | verb        // extends, comprising
  | number
  | mark
  | noun  // This and the classes below it can be inside a phrase.
  | plural
  | modifier  // first, upper
  | adverb
  | participle  // coupled, and adjectives such as "adjacent" that can follow their noun too
  | gerund      // biasing

pub fn Class.is_content(self) -> Bool {
  self is :noun | :plural | :modifier | :adverb | :participle | :gerund
}

pub fn Class.is_determiner(self) -> Bool { self is :definite | :indefinite | :determiner }

pub const claim_words: List<Text> = ["claim", "claims"]

// Each of these comes before any shorter one that's part of it.
pub const range_words: List<Text> = [
  "up to and including",
  "to and including",
  "up to",
  "through to",
  "to",
  "through",
  "thru",
  "- -",
  "-",
  "—",
  "~",
]

pub fn word_set(words: Str) -> Set<Text> { Set.of(words.words().map(word => copy word)) }

// These are never nouns. The third person of each is recognized too.
const verbs: Set<Text> = word_set("""
  abut accommodate adjust allow apply attach calculate carry communicate compress comprise connect
  consist contain cooperate correspond define depend detect determine emit enable enclose engage
  exceed exert execute extend generate identify include indicate lie obtain occur operate overlie
  perform prevent protrude provide receive remain represent retain rotate satisfy secure send
  surround transmit urge vary
  """)

// These can be nouns too, as in "the spring supports".
const noun_verbs: Set<Text> = word_set("""
  act bear bias change close contact control cover decrease drive face fit flow form hold increase
  move open pass pivot press project pull push range rest run seal sit slide store support taper
  travel turn
  """)

const mass_nouns: Set<Text> = word_set(
  "air current data energy fluid gas heat information light liquid power pressure software water"
)

const listed_words: List<(Class, Text)> = [
  (:definite, "the said"),
  (:indefinite, "a an another"),
  (
    :determiner,
    "all any both each either every its neither no such their these this those whose '",
  ),
  (
    :preposition,
    """
      about above according across after against along among around as at before behind below beneath
      beside between beyond by during for from in into near of on onto over per than through throughout
      to toward towards under until upon versus via with within without
      """,
  ),
  (:conjunction, "and or nor but and/or"),
  (
    :auxiliary,
    "are be been being can cannot could do does is may must shall should was were will would",
  ),
  (
    :connective,
    """
      also apart away because further herein if it itself least not once only so that then they them
      thereby therebetween therefor therefrom therein thereof thereon therethrough thereto therewith
      thus together unless when where whereby wherein whereas whether which while
      """,
  ),
  (:verb, "comprising consisting containing had has have having including using"),
  (:number, "one two three four five six seven eight nine ten eleven twelve several multiple"),
  (
    :modifier,
    """
      first second third fourth fifth sixth seventh eighth ninth tenth upper lower inner outer left
      right proximal distal primary secondary positive negative horizontal vertical male female other
      """,
  ),
  (
    :participle,
    """
      adjacent bent bound built distinct drawn driven equal greater held hung indicative kept larger
      less longer made operative opposite parallel perpendicular present proximate relative
      representative responsive sent shorter shown smaller sufficient taken transverse worn
      """,
  ),
  // These would be misjudged by their endings.
  (
    :noun,
    """
      anomaly assembly subassembly belly dolly family supply cable table turntable variable consumable
      crucible mandible bearing building bushing casing ceiling cladding coating coupling covering
      fitting housing lining molding mounting opening packing padding piping railing reading recording
      setting spacing tubing winding wiring bias canvas gas lens means series species communications
      """,
  ),
]

const known_classes: Map<Text, Class> = Map.of_pairs(
  listed_words.flat_map(((class, words)) => words.words().map(word => (copy word, class)))
)

pub fn class_of(word: Str) -> Class {
  if known_classes.get(word) is some(class) { return class }
  if word.bytes.all(byte => byte.is_digit()) { return :number }
  if verbs.has(singular(word)) { return :verb }

  last = word.cut_last('-').1 else word
  if known_classes.get(last) == :noun { return :noun }
  if has_suffix(last, "ly") { return :adverb }
  if has_suffix(last, "ing") { return :gerund }
  if ["ed", "able", "ible"].any(suffix => has_suffix(last, suffix)) and not last.ends_with("eed") {
    return :participle
  }

  if singular(word) == word { :noun } else { :plural }
}

const vowels = ascii_set("aeiouy")

// What's left has to have a vowel, so that "spring" and "sled" have no suffix.
pub fn has_suffix(word: Str, suffix: Str) -> Bool {
  word.strip_suffix(suffix) is some(stem) and stem.find_in(vowels) is not none
}

pub fn is_article(word: Str) -> Bool { word is "a" | "an" | "the" | "said" }

pub fn can_be_verb(word: Str) -> Bool { noun_verbs.has(singular(word)) }

// Returns the other regular forms of a verb that ends in "ed", and none for any other word. The
// spelling doesn't always show which verb it is, so some of the forms aren't words.
pub fn other_verb_forms(word: Str) -> List<Text> {
  // "Red" is no form of "ring", and "feed" is none of "fee".
  if not has_suffix(word, "ed") or (word.size == 4 and word.ends_with("eed")) { return [] }

  stem = word.trim_suffix("ed")
  var forms: List<Text> = ["{stem}e", "{stem}es", "{stem}ing", "{stem}eing"]
  if not would_double(stem) { forms.extend([stem, "{stem}s"]) }
  if stem.strip_suffix("i") is some(start) { forms.extend(["{start}y", "{start}ying"]) }
  if stem.size > 3
      and stem[stem.size - 1] == stem[stem.size - 2]
      and stem.bytes.last() is some('a'..='z') {
    single = stem[..stem.size - 1]
    forms.extend([single, "{single}s"])
  }

  forms
}

// "Tap" would give "tapped", so "taped" can only be from "tape".
fn would_double(stem: Str) -> Bool {
  stem.find_in(ascii_set("aeiou")) == stem.size - 2
    and stem.bytes.last() is not some('a' | 'e' | 'i' | 'o' | 'u' | 'w' | 'x' | 'y')
}

// These mostly join or qualify other words, but often begin a name too, as in "two through holes".
pub fn can_lead_name(word: Str) -> Bool { word is "through" | "via" | "further" | "least" }

pub fn is_mass_noun(word: Str) -> Bool { mass_nouns.has(word) }

const irregular_nouns: List<(Text, Text)> = [
  ("axis", "axes"),
  ("bias", "biases"),
  ("bus", "buses"),
  ("cache", "caches"),
  ("foot", "feet"),
  ("gas", "gases"),
  ("half", "halves"),
  ("index", "indices"),
  ("leaf", "leaves"),
  ("lens", "lenses"),
  ("lie", "lies"),
  ("matrix", "matrices"),
  ("overlie", "overlies"),
  ("shelf", "shelves"),
  ("tie", "ties"),
  ("tooth", "teeth"),
  ("apparatus", "apparatuses"),
]

const hissing_endings: List<Text> = ["ss", "sh", "ch", "x"]

// Returns a word that isn't plural unchanged.
pub fn singular(word: Str) -> Text {
  if irregular_nouns.first_where(((_, many)) => many == word) is some((one, _)) { return one }
  stem = word.strip_suffix("s") else return word
  if stem.size < 2 or ["s", "u", "i"].any(ending => stem.ends_with(ending)) { return word }
  if known_classes.get(word) == :noun { return word }
  if stem.size > 3 and stem.strip_suffix("ie") is some(start) { return "{start}y" }
  if stem.strip_suffix("e") is some(start) and is_hissing(start) { start } else { stem }
}

pub fn plural(word: Str) -> Text {
  if irregular_nouns.first_where(((one, _)) => one == word) is some((_, many)) { return many }
  if word.strip_suffix("y") is some(start) and start.bytes.last() is not some('a' | 'e' | 'o') {
    return "{start}ies"
  }

  if is_hissing(word) { "{word}es" } else { "{word}s" }
}

fn is_hissing(word: Str) -> Bool { hissing_endings.any(ending => word.ends_with(ending)) }
