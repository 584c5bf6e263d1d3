word,mutation,kind,except
a,aspirate,,
am,soft,,
ar,soft,,
dy,soft,,
ei,soft,,
ei,aspirate,,
ei,added-h,,
'i,soft,,
'i,aspirate,,
'i,added-h,,
ein,added-h,,
fy,nasal,,
i,soft,,
o,soft,,
y,soft,feminine,ll rh
yr,soft,feminine,ll rh
'r,soft,feminine,ll rh
yn,soft,adjective,ll rh
yn,soft,noun,ll rh
'n,soft,adjective,ll rh
'n,soft,noun,ll rh
yn,nasal,noun,
yng,nasal,noun,
