{
  "catalog": {
    "photos": [
      {"capture": {"second": "2019-06-01 01:00:00"}, "earlier_captures": [], "names": ["1"], "galleries": ["/smith/"], "is_withdrawn": true},
      {"capture": {"second": "2019-06-01 02:00:00"}, "earlier_captures": [], "names": ["2"], "galleries": ["/brown/"], "is_withdrawn": false},
      {"capture": {"second": "2019-06-01 03:00:00"}, "earlier_captures": [], "names": ["3"], "galleries": ["/green/"], "is_withdrawn": false},
      {"earlier_captures": [], "names": ["card"], "galleries": ["/smith/", "/brown/", "/green/"], "is_withdrawn": false}
    ],
    "pictures": {
      "aaaaaaaaaaaaaaaa": 0,
      "bbbbbbbbbbbbbbbb": 1,
      "cccccccccccccccc": 2,
      "ffffffffffffffff": 3
    }
  },
  "addresses": {
    "owners": {
      "/smith/vows/": 0,
      "/brown/cake/": 1,
      "/green/rings/": 2,
      "/smith/thank-you/": 3,
      "/brown/thank-you/": 3,
      "/green/thank-you/": 3
    }
  },
  "galleries": {
    "/smith/": {"is_live": false, "members": [{"photo": 0, "also_in": []}, {"photo": 3, "also_in": ["/brown/", "/green/"]}], "departed": []},
    "/brown/": {"is_live": true, "members": [{"photo": 1, "also_in": []}, {"photo": 3, "also_in": ["/green/"]}], "departed": []},
    "/green/": {"is_live": true, "members": [{"photo": 2, "also_in": []}, {"photo": 3, "also_in": ["/brown/"]}], "departed": []}
  },
  "answers": {}
}
