ending,kind,remove,add,becomes
plural,plural-au,,au,noun plural
plural,plural-od,,od,noun plural
plural,plural-i,,i,noun plural
plural,irregular,entyn,ant,noun plural
plural,irregular,ar,eir,noun plural
plural,irregular,ci,cŵn,noun plural
"past, I",verb,u,ais,
"past, he or she",verb,u,odd,
"future, I",verb,u,af,
"future, you",verb,u,wch,
command,verb,u,wch,
"past, I",stem-d,d,ais,
"past, he or she",stem-d,d,odd,
"past, I",stem-whole,,ais,
"past, he or she",stem-whole,,odd,
"past, he or she",irregular,mynd,aeth,
"past, he or she",irregular,el,fodd,
most,adjective,,af,
