16 pairs look alike.
Answer with same, different or unsure (s, d or u). Add two record numbers to answer about any pair.
You can also type: why A B, check SCORE, preview N, change N REPLY, withdraw N, groups, quit.
One place? #2 Ballybeg (1838 map) and #3 Ballibegg (1659 census)
Noted as answer 1.
One place? #6 Knockmore (1838 map) and #7 Knockmoore (1659 census)
Answer 1 is now different.
One place? #6 Knockmore (1838 map) and #7 Knockmoore (1659 census)
They're different places.
  answer 1: #2 Ballybeg (1838 map) is not #3 Ballibegg (1659 census)
One place? #6 Knockmore (1838 map) and #7 Knockmoore (1659 census)
change needs the number of an answer, as in change 3 different.
One place? #6 Knockmore (1838 map) and #7 Knockmoore (1659 census)
change needs a reply: same, different or unsure (s, d or u), as in change 3 different.
One place? #6 Knockmore (1838 map) and #7 Knockmoore (1659 census)
there's no answer 9 to change
One place? #6 Knockmore (1838 map) and #7 Knockmoore (1659 census)
Noted as answer 2.
One place? #5 An Cnoc Mór (local speaker) and #6 Knockmore (1838 map)
Groups:
  #1 An Baile Beag (local speaker)
  #2 Ballybeg (1838 map)
  #3 Ballibegg (1659 census)
  #4 Ballybog (1780 rental)
  #5 An Cnoc Mór (local speaker)
  #6 Knockmore (1838 map), #7 Knockmoore (1659 census)
  #8 Cill Mhór (local speaker)
  #9 Kilmore (1838 map)
Pairs still open: 14
