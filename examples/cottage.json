{
  "plan": {
    "corner": {
      "x": 0,
      "y": 0
    },
    "rows": [
      "##############################################################",
      "#                                #                           #",
      "#                                #                           #",
      "#                                #                           #",
      "#                                #                           #",
      "#                                #                           #",
      "#                                #                           #",
      "#                                #                           #",
      "#                                #                           #",
      "#                                #                           #",
      "#                                #                           #",
      "#                                #                           #",
      "#                                #                           #",
      "#                                #                           #",
      "#                                #                           #",
      "#                                #                           #",
      "#                                #                           #",
      "#                                #                           #",
      "#                                #                           #",
      "#                                #                           #",
      "#                                #                           #",
      "#                                ###DDDDD#####################",
      "#                                #                   #       #",
      "#                                D                   D       #",
      "#                                D                   D       #",
      "#                                D                   D       #",
      "#                                D                   D       #",
      "#                                D                   D       #",
      "#                                #                   #       #",
      "#####DDDDDD#################################DDDDDD############"
    ]
  },
  "labels": [
    {
      "at": {
        "x": 16,
        "y": 9
      },
      "name": "Living room",
      "is_exempt": false
    },
    {
      "at": {
        "x": 47,
        "y": 6
      },
      "name": "Bedroom",
      "is_exempt": false
    },
    {
      "at": {
        "x": 44,
        "y": 23
      },
      "name": "Hall",
      "is_exempt": false
    },
    {
      "at": {
        "x": 57,
        "y": 25
      },
      "name": "Closet",
      "is_exempt": true
    }
  ],
  "panel": {
    "x": 52,
    "y": 28
  },
  "boxes": [
    {
      "number": 1,
      "at": {
        "x": 43,
        "y": 25
      },
      "circuit": 1,
      "device": {
        "lamp": 1
      }
    },
    {
      "number": 2,
      "at": {
        "x": 50,
        "y": 28
      },
      "circuit": 1,
      "device": {
        "switches": [
          "south",
          [
            1
          ]
        ]
      }
    },
    {
      "number": 3,
      "at": {
        "x": 34,
        "y": 22
      },
      "circuit": 1,
      "device": {
        "switches": [
          "north",
          [
            1
          ]
        ]
      }
    },
    {
      "number": 4,
      "at": {
        "x": 32,
        "y": 22
      },
      "circuit": 1,
      "device": {
        "switches": [
          "east",
          [
            2
          ]
        ]
      }
    },
    {
      "number": 5,
      "at": {
        "x": 11,
        "y": 28
      },
      "circuit": 1,
      "device": {
        "switches": [
          "south",
          [
            2
          ]
        ]
      }
    },
    {
      "number": 6,
      "at": {
        "x": 16,
        "y": 14
      },
      "circuit": 1,
      "device": {
        "lamp": 2
      }
    },
    {
      "number": 7,
      "at": {
        "x": 20,
        "y": 28
      },
      "circuit": 2,
      "device": {
        "outlet": "south"
      }
    },
    {
      "number": 8,
      "at": {
        "x": 32,
        "y": 12
      },
      "circuit": 2,
      "device": {
        "outlet": "east"
      }
    },
    {
      "number": 9,
      "at": {
        "x": 22,
        "y": 1
      },
      "circuit": 2,
      "device": {
        "outlet": "north"
      }
    },
    {
      "number": 10,
      "at": {
        "x": 1,
        "y": 3
      },
      "circuit": 2,
      "device": {
        "outlet": "west"
      }
    },
    {
      "number": 11,
      "at": {
        "x": 1,
        "y": 24
      },
      "circuit": 2,
      "device": {
        "outlet": "west"
      }
    },
    {
      "number": 12,
      "at": {
        "x": 41,
        "y": 20
      },
      "circuit": 3,
      "device": {
        "switches": [
          "south",
          [
            3
          ]
        ]
      }
    },
    {
      "number": 13,
      "at": {
        "x": 47,
        "y": 10
      },
      "circuit": 3,
      "device": {
        "lamp": 3
      }
    },
    {
      "number": 14,
      "at": {
        "x": 52,
        "y": 20
      },
      "circuit": 3,
      "device": {
        "outlet": "south"
      }
    },
    {
      "number": 15,
      "at": {
        "x": 60,
        "y": 5
      },
      "circuit": 3,
      "device": {
        "outlet": "east"
      }
    },
    {
      "number": 16,
      "at": {
        "x": 42,
        "y": 1
      },
      "circuit": 3,
      "device": {
        "outlet": "north"
      }
    },
    {
      "number": 17,
      "at": {
        "x": 34,
        "y": 14
      },
      "circuit": 3,
      "device": {
        "outlet": "west"
      }
    },
    {
      "number": 18,
      "at": {
        "x": 48,
        "y": 22
      },
      "circuit": 3,
      "device": {
        "outlet": "north"
      }
    }
  ],
  "runs": [
    {
      "from": "panel",
      "to": {
        "box": 2
      },
      "bends": []
    },
    {
      "from": {
        "box": 2
      },
      "to": {
        "box": 3
      },
      "bends": [
        {
          "x": 50,
          "y": 27
        },
        {
          "x": 35,
          "y": 27
        }
      ]
    },
    {
      "from": {
        "box": 3
      },
      "to": {
        "box": 1
      },
      "bends": [
        {
          "x": 34,
          "y": 25
        }
      ]
    },
    {
      "from": {
        "box": 3
      },
      "to": {
        "box": 4
      },
      "bends": []
    },
    {
      "from": {
        "box": 4
      },
      "to": {
        "box": 5
      },
      "bends": []
    },
    {
      "from": {
        "box": 4
      },
      "to": {
        "box": 6
      },
      "bends": [
        {
          "x": 32,
          "y": 14
        }
      ]
    },
    {
      "from": "panel",
      "to": {
        "box": 7
      },
      "bends": [
        {
          "x": 52,
          "y": 26
        },
        {
          "x": 20,
          "y": 26
        }
      ]
    },
    {
      "from": {
        "box": 7
      },
      "to": {
        "box": 8
      },
      "bends": [
        {
          "x": 20,
          "y": 18
        },
        {
          "x": 31,
          "y": 18
        },
        {
          "x": 31,
          "y": 12
        }
      ]
    },
    {
      "from": {
        "box": 8
      },
      "to": {
        "box": 9
      },
      "bends": [
        {
          "x": 32,
          "y": 1
        }
      ]
    },
    {
      "from": {
        "box": 9
      },
      "to": {
        "box": 10
      },
      "bends": []
    },
    {
      "from": {
        "box": 10
      },
      "to": {
        "box": 11
      },
      "bends": []
    },
    {
      "from": "panel",
      "to": {
        "box": 14
      },
      "bends": []
    },
    {
      "from": {
        "box": 14
      },
      "to": {
        "box": 15
      },
      "bends": []
    },
    {
      "from": {
        "box": 15
      },
      "to": {
        "box": 16
      },
      "bends": [
        {
          "x": 60,
          "y": 1
        }
      ]
    },
    {
      "from": {
        "box": 16
      },
      "to": {
        "box": 17
      },
      "bends": []
    },
    {
      "from": {
        "box": 14
      },
      "to": {
        "box": 12
      },
      "bends": []
    },
    {
      "from": {
        "box": 12
      },
      "to": {
        "box": 13
      },
      "bends": [
        {
          "x": 41,
          "y": 10
        }
      ]
    },
    {
      "from": {
        "box": 12
      },
      "to": {
        "box": 18
      },
      "bends": [
        {
          "x": 41,
          "y": 22
        }
      ]
    }
  ],
  "circuits": [
    {
      "number": 1,
      "name": "Lights",
      "rating": "amps_15"
    },
    {
      "number": 2,
      "name": "Outlets",
      "rating": "amps_20"
    }
  ],
  "limits": {
    "reach": 72,
    "shortest_wall": 24,
    "ceiling_height": 96,
    "outlet_height": 16,
    "switch_height": 48,
    "panel_height": 60,
    "tail": 12,
    "waste_percent": 10,
    "has_neutral_at_switches": true,
    "most_conductors": 4,
    "panel_spaces": 24,
    "volts": 120,
    "outlet_load": 180,
    "lamp_load": 100,
    "max_load_percent": 80,
    "awg_14_volume": 2.00,
    "awg_12_volume": 2.25,
    "awg_10_volume": 2.50,
    "device_allowances": 2,
    "lamp_allowances": 0,
    "clamp_allowances": 1,
    "grounds_per_allowance": 4,
    "one_gang_boxes": [
      18.00,
      20.30,
      22.50
    ],
    "two_gang_boxes": [
      32.00,
      35.00
    ],
    "three_gang_boxes": [
      44.00,
      53.00
    ],
    "four_gang_boxes": [
      60.00
    ],
    "ceiling_boxes": [
      15.50,
      20.00,
      22.50
    ],
    "junction_boxes": [
      21.00,
      30.30,
      42.00
    ]
  }
}
