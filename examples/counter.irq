variable count
handler timer priority 1 { call tick }
handler uart priority 2 { read count }
function tick { write count }
