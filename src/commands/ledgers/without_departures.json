{
  "catalog": {
    "photos": [
      {
        "names": [
          "a"
        ],
        "galleries": [
          "/sea/",
          "/coast/"
        ],
        "is_withdrawn": false
      },
      {
        "names": [
          "b"
        ],
        "galleries": [
          "/sea/"
        ],
        "is_withdrawn": false
      },
      {
        "names": [
          "c"
        ],
        "galleries": [
          "/sea/"
        ],
        "is_withdrawn": false
      },
      {
        "names": [
          "d"
        ],
        "galleries": [
          "/sky/",
          "/day/",
          "/best/"
        ],
        "is_withdrawn": false
      },
      {
        "names": [
          "e"
        ],
        "galleries": [
          "/old/"
        ],
        "is_withdrawn": true
      }
    ],
    "pictures": {
      "a000000000000000": 0,
      "b000000000000000": 1,
      "c000000000000000": 2,
      "d000000000000000": 3,
      "e000000000000000": 4
    }
  },
  "addresses": {
    "owners": {
      "/sea/a/": 0,
      "/sea/b/": 1,
      "/sea/c/": 2,
      "/sky/d/": 3,
      "/old/e/": 4,
      "/coast/a/": 0,
      "/day/d/": 3,
      "/best/d/": 3
    }
  },
  "galleries": {
    "/sea/": {
      "is_live": true,
      "members": [
        {
          "photo": 1,
          "also_in": []
        },
        {
          "photo": 2,
          "also_in": []
        }
      ]
    },
    "/sky/": {
      "is_live": false,
      "members": [
        {
          "photo": 3,
          "also_in": []
        }
      ],
      "successor": "/day/"
    },
    "/old/": {
      "is_live": false,
      "members": [
        {
          "photo": 4,
          "also_in": []
        }
      ],
      "successor": "/coast/",
      "answer": {
        "successor": "/coast/"
      }
    },
    "/coast/": {
      "is_live": true,
      "members": [
        {
          "photo": 0,
          "also_in": []
        }
      ]
    },
    "/day/": {
      "is_live": true,
      "members": [
        {
          "photo": 3,
          "also_in": [
            "/best/"
          ]
        }
      ]
    },
    "/best/": {
      "is_live": true,
      "members": [
        {
          "photo": 3,
          "also_in": [
            "/day/"
          ]
        }
      ]
    }
  },
  "answers": {}
}
