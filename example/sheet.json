{
  "corridor": "Old Airport Road (made-up timings)",
  "speed_kmh": 36,
  "timetables": [
    {"name": "working day", "days": ["mon", "tue", "wed", "thu", "fri", "sat"],
      "plans": {"00:00": "night", "07:00": "peak", "11:00": "day", "22:00": "night"}},
    {"name": "holiday", "days": ["sun"], "dates": ["2027-01-26"],
      "plans": {"00:00": "night", "09:00": "day", "22:00": "night"}}
  ],
  "junctions": [
    {
      "name": "Domlur",
      "position_m": 0,
      "stages": [
        {"name": "A", "amber": 3, "all_red": 2},
        {"name": "B", "amber": 3, "all_red": 2},
        {"name": "P", "walk": 7, "flashing": 8, "all_red": 2}
      ],
      "plans": [
        {"name": "night", "greens": [
          {"stage": "A", "seconds": 30, "min": 20, "max": 45},
          {"stage": "B", "seconds": 15, "min": 10, "max": 25, "may_skip": true},
          {"stage": "P", "seconds": 8, "may_skip": true}
        ]},
        {"name": "peak", "cycle": 120, "offset": 0, "offset_to": "end", "greens": [
          {"stage": "A", "seconds": 60},
          {"stage": "B", "seconds": 30, "min": 20, "max": 36},
          {"stage": "P", "seconds": 10, "may_skip": true}
        ]},
        {"name": "day", "cycle": 90, "offset": 0, "greens": [
          {"stage": "A", "seconds": 42},
          {"stage": "B", "seconds": 20, "min": 15, "max": 24},
          {"stage": "P", "seconds": 8, "may_skip": true}
        ]}
      ]
    },
    {
      "name": "Kodihalli",
      "position_m": 500,
      "stages": [
        {"name": "A", "amber": 3, "all_red": 2},
        {"name": "B", "amber": 3, "all_red": 2},
        {"name": "P", "walk": 7, "flashing": 8, "all_red": 2}
      ],
      "plans": [
        {"name": "night", "greens": [
          {"stage": "A", "seconds": 30, "min": 20, "max": 45},
          {"stage": "B", "seconds": 15, "min": 10, "max": 25, "may_skip": true},
          {"stage": "P", "seconds": 8, "may_skip": true}
        ]},
        {"name": "peak", "cycle": 120, "offset": 50, "offset_to": "end", "greens": [
          {"stage": "A", "seconds": 60},
          {"stage": "B", "seconds": 30, "min": 20, "max": 36},
          {"stage": "P", "seconds": 10, "may_skip": true}
        ]},
        {"name": "day", "cycle": 90, "offset": 50, "greens": [
          {"stage": "A", "seconds": 42},
          {"stage": "B", "seconds": 20, "min": 15, "max": 24},
          {"stage": "P", "seconds": 8, "may_skip": true}
        ]}
      ]
    },
    {
      "name": "Manipal",
      "position_m": 1100,
      "stages": [
        {"name": "A", "amber": 3, "all_red": 2},
        {"name": "B", "amber": 3, "all_red": 2},
        {"name": "P", "walk": 7, "flashing": 8, "all_red": 2}
      ],
      "plans": [
        {"name": "night", "greens": [
          {"stage": "A", "seconds": 30, "min": 20, "max": 45},
          {"stage": "B", "seconds": 15, "min": 10, "max": 25, "may_skip": true},
          {"stage": "P", "seconds": 8, "may_skip": true}
        ]},
        {"name": "peak", "cycle": 120, "offset": 110, "offset_to": "end", "greens": [
          {"stage": "A", "seconds": 60},
          {"stage": "B", "seconds": 30, "min": 20, "max": 36},
          {"stage": "P", "seconds": 10, "may_skip": true}
        ]},
        {"name": "day", "cycle": 90, "offset": 20, "greens": [
          {"stage": "A", "seconds": 42},
          {"stage": "B", "seconds": 20, "min": 15, "max": 24},
          {"stage": "P", "seconds": 8, "may_skip": true}
        ]}
      ]
    }
  ]
}
