# Patent Claim Checker
An editor server that traces each phrase in a patent's numbered claims to its introduction.
