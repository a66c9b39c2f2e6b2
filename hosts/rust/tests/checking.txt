16 pairs look alike.
Answer with same, different or unsure (s, d or u). Add two record numbers to answer about any pair.
You can also type: why A B, check SCORE, preview N, change N REPLY, withdraw N, groups, quit.
One place? #2 Ballybeg (1838 map) and #3 Ballibegg (1659 census)
Noted as answer 1.
One place? #6 Knockmore (1838 map) and #7 Knockmoore (1659 census)
Noted as answer 2.
One place? #5 An Cnoc Mór (local speaker) and #6 Knockmore (1838 map)
Noted as answer 3.
One place? #2 Ballybeg (1838 map) and #4 Ballybog (1780 rental)
Noted as answer 4.
One place? #8 Cill Mhór (local speaker) and #9 Kilmore (1838 map)
Noted as answer 5.
One place? #1 An Baile Beag (local speaker) and #2 Ballybeg (1838 map)
Noted as answer 6.
One place? #6 Knockmore (1838 map) and #9 Kilmore (1838 map)
Noted as answer 7.
Nothing is left to ask.
Suspects. Change or withdraw one that's wrong, and give one that's right again.
  answer 5: #8 Cill Mhór (local speaker) and #9 Kilmore (1838 map), same: 3 against, 1 for
  answer 7: #6 Knockmore (1838 map) and #9 Kilmore (1838 map), same: 4 against, 2 for
  answer 4: #2 Ballybeg (1838 map) and #4 Ballybog (1780 rental), different: 2 against, 1 for
Nothing is left to ask.
Without answer 7, nothing would settle these two sides:
  #5 An Cnoc Mór (local speaker), #6 Knockmore (1838 map), #7 Knockmoore (1659 census)
  #8 Cill Mhór (local speaker), #9 Kilmore (1838 map)
Pairs that would reopen: 6
  #6 Knockmore (1838 map) and #9 Kilmore (1838 map), score 63
  #7 Knockmoore (1659 census) and #9 Kilmore (1838 map), score 63
  #5 An Cnoc Mór (local speaker) and #8 Cill Mhór (local speaker), score 58
  #6 Knockmore (1838 map) and #8 Cill Mhór (local speaker), score 50
  #7 Knockmoore (1659 census) and #8 Cill Mhór (local speaker), score 50
  #5 An Cnoc Mór (local speaker) and #9 Kilmore (1838 map), score 43
Nothing is left to ask.
Withdrew answer 7.
One place? #6 Knockmore (1838 map) and #9 Kilmore (1838 map)
Noted as answer 8.
Nothing is left to ask.
Noted as answer 9.
Nothing is left to ask.
Nothing would change in the groups, the differences or which pairs are open.
Nothing is left to ask.
There are no suspects.
Nothing is left to ask.
Groups:
  #1 An Baile Beag (local speaker), #2 Ballybeg (1838 map), #3 Ballibegg (1659 census)
  #4 Ballybog (1780 rental)
  #5 An Cnoc Mór (local speaker), #6 Knockmore (1838 map), #7 Knockmoore (1659 census)
  #8 Cill Mhór (local speaker), #9 Kilmore (1838 map)
Pairs still open: 0
