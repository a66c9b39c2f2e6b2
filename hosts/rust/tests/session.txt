16 pairs look alike.
Answer with same, different or unsure (s, d or u). Add two record numbers to answer about any pair.
You can also type: why A B, check SCORE, preview N, change N REPLY, withdraw N, groups, quit.
One place? #2 Ballybeg (1838 map) and #3 Ballibegg (1659 census)
Noted as answer 1.
One place? #6 Knockmore (1838 map) and #7 Knockmoore (1659 census)
Noted as answer 2.
One place? #5 An Cnoc Mór (local speaker) and #6 Knockmore (1838 map)
Noted as answer 3.
One place? #2 Ballybeg (1838 map) and #4 Ballybog (1780 rental)
Noted as answer 4.
One place? #8 Cill Mhór (local speaker) and #9 Kilmore (1838 map)
Noted as answer 5.
One place? #1 An Baile Beag (local speaker) and #2 Ballybeg (1838 map)
Noted as answer 6.
One place? #6 Knockmore (1838 map) and #9 Kilmore (1838 map)
Noted as answer 7.
Nothing is left to ask.
That contradicts these. Change or withdraw the one that's wrong, and try again.
  answer 1: #3 Ballibegg (1659 census) is #2 Ballybeg (1838 map)
  answer 4: #2 Ballybeg (1838 map) is #4 Ballybog (1780 rental)
Nothing is left to ask.
Withdrew answer 4.
One place? #2 Ballybeg (1838 map) and #4 Ballybog (1780 rental)
Noted as answer 8.
Nothing is left to ask.
They're different places.
  answer 3: #5 An Cnoc Mór (local speaker) is #6 Knockmore (1838 map)
  answer 7: #6 Knockmore (1838 map) is not #9 Kilmore (1838 map)
  answer 5: #9 Kilmore (1838 map) is #8 Cill Mhór (local speaker)
Nothing is left to ask.
Groups:
  #1 An Baile Beag (local speaker), #2 Ballybeg (1838 map), #3 Ballibegg (1659 census)
  #4 Ballybog (1780 rental)
  #5 An Cnoc Mór (local speaker), #6 Knockmore (1838 map), #7 Knockmoore (1659 census)
  #8 Cill Mhór (local speaker), #9 Kilmore (1838 map)
Pairs still open: 0
