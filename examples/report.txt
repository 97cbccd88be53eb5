2027 round 1
  #1  ATL  own pick
  #2  BOS  CHI -> BOS (reyes, swap for #4)
  #3  DEN  own pick
  #4  CHI  BOS -> CHI (reyes, swap for #2)

2028 round 1
  #1  DEN  own pick
  #2  CHI  ATL -> BOS (okafor) -> CHI (tanaka)
  #3  BOS  own pick
  #4  CHI  own pick

2028 round 2
  #1  DEN  own pick
  #2  DEN  ATL -> DEN (lindqvist)
  #3  BOS  own pick
  #4  CHI  own pick

Agreements, most senior first
  okafor (2025-02-06), ATL to BOS: delivered
    ATL's 2027 round 1, top 2 protected: stayed home at #1
    ATL's 2028 round 1, top 1 protected: conveyed #2
  reyes (2025-07-01), CHI to BOS: delivered
    CHI's 2027 round 1 in a swap for BOS's: took #2 for #4
  lindqvist (2026-02-05), ATL to DEN: converted
    ATL's 2028 round 1: ATL didn't hold its own pick
    replacement 1: delivered
      ATL's 2028 round 2: conveyed #2
    replacement 2: carried forward
      ATL's 2029 round 2: due next
  tanaka (2026-06-24), BOS to CHI: delivered
    ATL's 2028 round 1: conveyed #2
  moreau (2026-07-09), DEN to CHI: expired
    DEN's 2027 round 1, top 3 protected: stayed home at #3
