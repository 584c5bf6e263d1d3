rule,after,through,mutation,kind,except,always
feminine noun,noun feminine,adjective,soft,adjective,,yes
