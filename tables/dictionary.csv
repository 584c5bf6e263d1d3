form,kinds,meaning
a,conjunction,and
afal,noun masculine plural-au,apple
am,preposition,"for, about"
ar,preposition,on
bach,adjective,small
ban,noun feminine,peak
Bangor,noun place,Bangor
bedd,noun masculine plural-au,grave
blwydd,noun feminine,year of age
bore,noun masculine plural-au,morning
cael,verb irregular,"to get, to have"
canu,verb,to sing
car,noun masculine irregular,car
cath,noun feminine plural-od,cat
chwaer,noun feminine,sister
ci,noun masculine irregular,dog
Cymraeg,noun feminine,the Welsh language
Cymru,noun place,Wales
cysgu,verb,to sleep
da,adjective,good
darllen,verb stem-whole,to read
di-waith,adjective,unemployed
diolch,noun masculine,thanks
du,adjective,black
dŵr,noun masculine,water
dy,pronoun,your
dysgu,verb,"to learn, to teach"
ei,pronoun,"his, her"
ein,pronoun,our
enw,noun masculine plural-au,name
f',pronoun,my
fan,noun feminine,van
ffordd,noun feminine,"road, way"
fy,pronoun,my
gardd,noun feminine,garden
glan,noun feminine,"bank, shore"
gweld,verb stem-d,to see
hyn,pronoun,this
i,preposition,"to, for"
i,pronoun,"I, me"
'i,pronoun,"his, her"
llan,noun feminine,church
llaw,noun feminine,hand
llawn,adjective,full
llyfr,noun masculine plural-au,book
mae,verb-form,"is, are"
Mai,noun masculine,May
mai,conjunction,that
mam,noun feminine plural-au,mother
man,noun masculine,place
mawr,adjective,big
mynd,verb irregular,to go
'n,particle,(links a verb or a description)
o,preposition,"of, from"
ôl,noun masculine,track
pen,noun masculine,head
plentyn,noun masculine irregular,child
pryd,noun masculine,time
'r,article,the
rhaff,noun feminine plural-au,rope
tad,noun masculine plural-au,father
tŷ,noun masculine,house
y,article,the
yn,particle,(links a verb or a description)
yn,preposition,in
yng,preposition,in
yr,article,the
ar hyn o bryd,adverb,at the moment
ar ôl,preposition,after
bore da,greeting,good morning
o bryd i'w gilydd,adverb,from time to time
pen blwydd,noun masculine plural-i,birthday
"wel, wel",greeting,"well, well"
