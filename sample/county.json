{
  "books": [
    {
      "title": "The Reluctant Duke",
      "is_published": true
    },
    {
      "title": "A Winter Scandal",
      "is_published": true
    },
    {
      "title": "The Miller's Ward",
      "is_published": true
    },
    {
      "title": "Home by Dawn",
      "is_published": false
    }
  ],
  "places": [
    [
      1,
      {
        "details": {
          "name": "Ashby",
          "kind": "town",
          "bridge": [],
          "ferry": []
        },
        "at": {
          "x": -20,
          "y": 4
        },
        "is_locked": true
      }
    ],
    [
      2,
      {
        "details": {
          "name": "The Mill",
          "kind": "landmark",
          "bridge": [],
          "ferry": []
        },
        "at": {
          "x": -16,
          "y": -20
        },
        "is_locked": true
      }
    ],
    [
      3,
      {
        "details": {
          "name": "Little Hexley",
          "kind": "village",
          "bridge": [],
          "ferry": []
        },
        "at": {
          "x": -32,
          "y": 24
        },
        "is_locked": false
      }
    ],
    [
      4,
      {
        "details": {
          "name": "Larkrise Park",
          "kind": "estate",
          "bridge": [],
          "ferry": []
        },
        "at": {
          "x": -36,
          "y": -12
        },
        "is_locked": true
      }
    ],
    [
      5,
      {
        "details": {
          "name": "Ravenscourt",
          "kind": "estate",
          "bridge": [],
          "ferry": []
        },
        "at": {
          "x": 28,
          "y": 4
        },
        "is_locked": true
      }
    ],
    [
      6,
      {
        "details": {
          "name": "The Swan",
          "kind": "inn",
          "bridge": [],
          "ferry": []
        },
        "at": {
          "x": 16,
          "y": 20
        },
        "is_locked": true
      }
    ],
    [
      7,
      {
        "details": {
          "name": "Saltmarsh",
          "kind": "village",
          "bridge": [],
          "ferry": []
        },
        "at": {
          "x": 28,
          "y": -24
        },
        "is_locked": true
      }
    ],
    [
      8,
      {
        "details": {
          "name": "Dower House",
          "kind": "estate",
          "bridge": [],
          "ferry": []
        },
        "at": {
          "x": 12,
          "y": -12
        },
        "is_locked": false
      }
    ],
    [
      9,
      {
        "details": {
          "name": "Wend Ferry",
          "kind": "crossing",
          "bridge": [],
          "ferry": [
            {
              "first": 1,
              "last": 2
            }
          ]
        },
        "at": {
          "x": 4,
          "y": 4
        },
        "is_locked": false
      }
    ],
    [
      10,
      {
        "details": {
          "name": "Kings Bridge",
          "kind": "crossing",
          "bridge": [
            {
              "first": 3
            }
          ],
          "ferry": []
        },
        "at": {
          "x": -3,
          "y": 20
        },
        "is_locked": false
      }
    ]
  ],
  "roads": [
    {
      "from": 1,
      "to": 2,
      "bends": [
        {
          "x": -20,
          "y": -8
        }
      ]
    },
    {
      "from": 1,
      "to": 3,
      "bends": []
    },
    {
      "from": 1,
      "to": 4,
      "bends": [
        {
          "x": -32,
          "y": 0
        }
      ]
    },
    {
      "from": 4,
      "to": 2,
      "bends": []
    },
    {
      "from": 1,
      "to": 9,
      "bends": []
    },
    {
      "from": 1,
      "to": 10,
      "bends": [
        {
          "x": -12,
          "y": 20
        }
      ]
    },
    {
      "from": 6,
      "to": 5,
      "bends": []
    },
    {
      "from": 5,
      "to": 7,
      "bends": [
        {
          "x": 32,
          "y": -8
        }
      ]
    },
    {
      "from": 7,
      "to": 8,
      "bends": []
    },
    {
      "from": 9,
      "to": 5,
      "bends": []
    },
    {
      "from": 10,
      "to": 6,
      "bends": []
    }
  ],
  "rivers": [
    {
      "name": "River Wend",
      "line": [
        {
          "x": -8,
          "y": 64
        },
        {
          "x": 0,
          "y": 36
        },
        {
          "x": -4,
          "y": 16
        },
        {
          "x": 4,
          "y": 4
        },
        {
          "x": 0,
          "y": -12
        },
        {
          "x": 8,
          "y": -28
        },
        {
          "x": 4,
          "y": -64
        }
      ]
    }
  ],
  "claims": [
    {
      "book": 1,
      "chapter": {
        "number": 2
      },
      "subject": 5,
      "relation": {
        "direction": "east",
        "distance": {
          "bound": "about",
          "amount": 90,
          "measure": {
            "travel": "horseback"
          }
        }
      },
      "other": 1,
      "note": ""
    },
    {
      "book": 1,
      "chapter": {
        "number": 5
      },
      "subject": 1,
      "relation": {
        "direction": "north"
      },
      "other": 2,
      "note": ""
    },
    {
      "book": 2,
      "chapter": {
        "number": 1
      },
      "subject": 4,
      "relation": {
        "distance": {
          "bound": "about",
          "amount": 60,
          "measure": {
            "travel": "carriage"
          }
        }
      },
      "other": 1,
      "note": ""
    },
    {
      "book": 2,
      "chapter": {
        "number": 14
      },
      "subject": 7,
      "relation": {
        "direction": "south",
        "distance": {
          "bound": "about",
          "amount": 700,
          "measure": "straight"
        }
      },
      "other": 5,
      "note": ""
    },
    {
      "book": 3,
      "chapter": {
        "number": 8
      },
      "subject": 6,
      "relation": {
        "distance": {
          "bound": "at_most",
          "amount": 90,
          "measure": {
            "travel": "horseback"
          }
        }
      },
      "other": 1,
      "note": ""
    },
    {
      "book": 3,
      "chapter": "epilogue",
      "subject": 4,
      "relation": {
        "distance": {
          "bound": "about",
          "amount": 120,
          "measure": {
            "travel": "foot"
          }
        }
      },
      "other": 2,
      "note": ""
    },
    {
      "book": 4,
      "chapter": {
        "number": 3
      },
      "subject": 3,
      "relation": {
        "direction": "north_west"
      },
      "other": 1,
      "note": ""
    },
    {
      "book": 4,
      "chapter": {
        "number": 9
      },
      "subject": 8,
      "relation": {
        "direction": "south",
        "distance": {
          "bound": "about",
          "amount": 400,
          "measure": "straight"
        }
      },
      "other": 5,
      "note": ""
    },
    {
      "book": 4,
      "chapter": {
        "number": 21
      },
      "subject": 5,
      "relation": {
        "distance": {
          "bound": "at_most",
          "amount": 90,
          "measure": {
            "travel": "gallop"
          }
        }
      },
      "other": 3,
      "note": "He left the ball at half past four, and was home by dawn."
    }
  ],
  "speeds": {
    "foot": 30,
    "cart": 40,
    "carriage": 60,
    "horseback": 80,
    "coach": 90,
    "gallop": 140
  }
}
