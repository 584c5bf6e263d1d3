ending,kind,remove,add
plural,plural-au,,au
plural,plural-od,,od
plural,irregular,entyn,ant
plural,irregular,ar,eir
plural,irregular,ci,cŵn
"past, I",verb,u,ais
"past, he or she",verb,u,odd
"future, I",verb,u,af
"future, you",verb,u,wch
command,verb,u,wch
"past, I",stem-d,d,ais
"past, he or she",stem-d,d,odd
"past, I",stem-whole,,ais
"past, he or she",stem-whole,,odd
"past, he or she",irregular,mynd,aeth
"past, he or she",irregular,el,fodd
most,adjective,,af
