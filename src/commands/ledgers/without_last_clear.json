{"catalog":{"photos":[{"earlier_captures":[],"names":["1"],"galleries":["/sea/"],"is_withdrawn":false}],"pictures":{"aaaaaaaaaaaaaaaa":0}},"addresses":{"owners":{"/sea/rock/":0}},"galleries":{"/sea/":{"is_live":false,"members":[{"photo":0,"also_in":[]}],"departed":[]}},"answers":{"bbbbbbbbbbbbbbbb":"awaited"},"last_asked":{"/sea/":{"bbbbbbbbbbbbbbbb":0}}}
