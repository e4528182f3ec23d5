# A small sample of English, for trying the server out.
SET UTF-8

PFX U Y 1
PFX U 0 un .

PFX A Y 1
PFX A 0 re .

# Plurals, and the third person
SFX S Y 6
SFX S y ies [^aeiou]y
SFX S 0 s   [aeiou]y
SFX S 0 es  [sxz]
SFX S 0 es  [cs]h
SFX S 0 s   [^cs]h
SFX S 0 s   [^sxzhy]

SFX M Y 1
SFX M 0 's .

SFX D Y 4
SFX D 0 d   e
SFX D y ied [^aeiou]y
SFX D 0 ed  [aeiou]y
SFX D 0 ed  [^ey]

SFX G Y 3
SFX G e ing [^e]e
SFX G 0 ing ee
SFX G 0 ing [^e]

# -ed and -ing after a doubled letter
SFX B Y 6
SFX B 0 ped  p
SFX B 0 ping p
SFX B 0 ned  n
SFX B 0 ning n
SFX B 0 red  r
SFX B 0 ring r

# Comparing
SFX R Y 8
SFX R 0 r    e
SFX R 0 st   e
SFX R y ier  [^aeiou]y
SFX R y iest [^aeiou]y
SFX R 0 er   [aeiou]y
SFX R 0 est  [aeiou]y
SFX R 0 er   [^ey]
SFX R 0 est  [^ey]

SFX Y Y 2
SFX Y y ily [^aeiou]y
SFX Y 0 ly  [^y]

SFX P Y 2
SFX P y iness [^aeiou]y
SFX P 0 ness  [^y]
