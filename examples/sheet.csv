Name,Region,Proxy,[Notes],Free buses for under-18s (ordinary),Two-year terms (constitutional),Pizza at every sitting (ordinary)
Amara,North,,chair,yes,yes,
Ben,North,,,no,yes,
Chloé,North,,,abstain,yes,
Dev,North,Amara,,yes by proxy,yes by proxy,
Elif,Coast,,,yes,yes,
Finn,Coast,,,no,yes,
Grace,Coast,,,present,abstain,
Hamza,Islands,,,yes,no,
Isla,Islands,,,yes,yes,
Jun,Islands,,"ill, sends apologies",absent,,
