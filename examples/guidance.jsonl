{"id":"rent/en","language":"en","title":"Help with rent","text":"Grants for families at risk of eviction."}
{"id":"care/en","language":"en","title":"Childcare vouchers","text":"One voucher for each family."}
{"id":"food/en","language":"en","title":"Food benefits","text":"A family of four may apply online."}
{"id":"rent/es","language":"es","title":"Ayuda para el alquiler","text":"Subsidios para las familias."}
{"id":"rent/zh","language":"zh","title":"住房补贴","text":"如何申请住房补贴。"}
