{
  "catalog": {
    "photos": [
      {"earlier_captures": [], "names": ["1"], "galleries": ["/scans/"], "is_withdrawn": true},
      {"earlier_captures": [], "names": ["2", "1"], "galleries": ["/scans/"], "is_withdrawn": false},
      {"earlier_captures": [], "names": ["3", "2"], "galleries": ["/scans/"], "is_withdrawn": false},
      {"earlier_captures": [], "names": ["07"], "galleries": ["/scans/"], "is_withdrawn": true},
      {"earlier_captures": [], "names": ["001"], "galleries": ["/paris/"], "is_withdrawn": false},
      {"earlier_captures": [], "names": ["001"], "galleries": ["/rome/"], "is_withdrawn": false},
      {"earlier_captures": [], "names": ["01"], "galleries": ["/rolls/"], "is_withdrawn": false},
      {"earlier_captures": [], "names": ["01"], "galleries": ["/rolls/"], "is_withdrawn": false},
      {"earlier_captures": [], "names": ["h"], "galleries": ["/rolls/"], "is_withdrawn": false},
      {"capture": {"second": "2019-06-01 07:00:00"}, "earlier_captures": [], "names": ["07"], "galleries": ["/jones/"], "is_withdrawn": false},
      {"capture": {"second": "2019-06-01 08:00:00"}, "earlier_captures": [], "names": ["x"], "galleries": ["/burst/"], "is_withdrawn": false},
      {"capture": {"second": "2019-06-01 08:00:00"}, "earlier_captures": [], "names": ["y"], "galleries": ["/burst/"], "is_withdrawn": false},
      {"capture": {"second": "2019-06-01 09:00:00"}, "earlier_captures": [], "names": ["k1"], "galleries": ["/hills/"], "is_withdrawn": false},
      {"capture": {"second": "2019-06-01 10:00:00"}, "earlier_captures": [], "names": ["d"], "galleries": ["/sea/"], "is_withdrawn": false},
      {"capture": {"second": "2019-06-01 11:00:00"}, "earlier_captures": [], "names": ["m"], "galleries": ["/lake/"], "is_withdrawn": false}
    ],
    "pictures": {
      "a1a1a1a1a1a1a1a1": 0,
      "a2a2a2a2a2a2a2a2": 1,
      "a3a3a3a3a3a3a3a3": 2,
      "a0a0a0a0a0a0a0a0": 3,
      "a4a4a4a4a4a4a4a4": 4,
      "a5a5a5a5a5a5a5a5": 5,
      "a6a6a6a6a6a6a6a6": 6,
      "a7a7a7a7a7a7a7a7": 7,
      "a8a8a8a8a8a8a8a8": 8,
      "a9a9a9a9a9a9a9a9": 9,
      "b1b1b1b1b1b1b1b1": 10,
      "b2b2b2b2b2b2b2b2": 11,
      "b3b3b3b3b3b3b3b3": 12,
      "b4b4b4b4b4b4b4b4": 13,
      "b6b6b6b6b6b6b6b6": 14,
      "b5b5b5b5b5b5b5b5": 13,
      "b7b7b7b7b7b7b7b7": 14
    }
  },
  "addresses": {
    "owners": {
      "/scans/anna/": 0,
      "/scans/ben/": 1,
      "/scans/cleo/": 2,
      "/scans/old/": 3,
      "/paris/louvre/": 4,
      "/rome/forum/": 5,
      "/rolls/roll-1/": 6,
      "/rolls/roll-2/": 7,
      "/rolls/house/": 8,
      "/jones/vows/": 9,
      "/burst/one/": 10,
      "/burst/two/": 11,
      "/hills/peak/": 12,
      "/sea/dawn/": 13,
      "/lake/mist/": 14,
      "/sea/dawn-in-mono/": 13,
      "/lake/mist-2/": 14
    }
  },
  "galleries": {
    "/scans/": {"is_live": true, "members": [{"photo": 1, "also_in": []}, {"photo": 2, "also_in": []}], "departed": [{"photo": 0, "also_in": []}, {"photo": 3, "also_in": []}]},
    "/paris/": {"is_live": true, "members": [{"photo": 4, "also_in": []}], "departed": []},
    "/rome/": {"is_live": true, "members": [{"photo": 5, "also_in": []}], "departed": []},
    "/rolls/": {"is_live": true, "members": [{"photo": 6, "also_in": []}, {"photo": 7, "also_in": []}, {"photo": 8, "also_in": []}], "departed": []},
    "/jones/": {"is_live": true, "members": [{"photo": 9, "also_in": []}], "departed": []},
    "/burst/": {"is_live": true, "members": [{"photo": 10, "also_in": []}, {"photo": 11, "also_in": []}], "departed": []},
    "/hills/": {"is_live": true, "members": [{"photo": 12, "also_in": []}], "departed": []},
    "/sea/": {"is_live": true, "members": [{"photo": 13, "also_in": []}], "departed": []},
    "/lake/": {"is_live": true, "members": [{"photo": 14, "also_in": []}], "departed": []}
  },
  "answers": {}
}
