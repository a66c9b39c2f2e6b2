16 pairs look alike.
Answer with same, different or unsure (s, d or u). Add two record numbers to answer about any pair.
You can also type: why A B, check SCORE, preview N, change N REPLY, withdraw N, groups, quit.
One place? #2 Ballybeg (1838 map) and #3 Ballibegg (1659 census)
Noted as answer 1.
One place? #6 Knockmore (1838 map) and #7 Knockmoore (1659 census)
Noted as answer 2.
One place? #5 An Cnoc Mór (local speaker) and #6 Knockmore (1838 map)
Noted as answer 3.
One place? #2 Ballybeg (1838 map) and #4 Ballybog (1780 rental)
Noted as answer 4.
One place? #8 Cill Mhór (local speaker) and #9 Kilmore (1838 map)
Noted as answer 5.
One place? #1 An Baile Beag (local speaker) and #2 Ballybeg (1838 map)
Noted as answer 6.
One place? #6 Knockmore (1838 map) and #9 Kilmore (1838 map)
Noted as answer 7.
This pair was put off: you were unsure of its groups in answer 4.
Only put-off pairs are left, so you may want to quit.
One place? #3 Ballibegg (1659 census) and #4 Ballybog (1780 rental)
Noted as answer 8.
This pair was put off: you were unsure of its groups in answers 4, 8.
Only put-off pairs are left, so you may want to quit.
One place? #1 An Baile Beag (local speaker) and #4 Ballybog (1780 rental)
Withdrew answer 4.
This pair was put off: you were unsure of its groups in answer 8.
Only put-off pairs are left, so you may want to quit.
One place? #2 Ballybeg (1838 map) and #4 Ballybog (1780 rental)
Noted as answer 9.
Nothing is left to ask.
Groups:
  #1 An Baile Beag (local speaker), #2 Ballybeg (1838 map), #3 Ballibegg (1659 census)
  #4 Ballybog (1780 rental)
  #5 An Cnoc Mór (local speaker), #6 Knockmore (1838 map), #7 Knockmoore (1659 census)
  #8 Cill Mhór (local speaker), #9 Kilmore (1838 map)
Pairs still open: 0
