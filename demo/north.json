[
  {"id": "412", "night": "2019-07-21", "beach": "Playa Norte", "activity": "nest", "species": "green", "shell_cm": 104.1,
   "tags": [
     {"number": "CR4102", "flipper": "front_left"},
     {"number": "NT2207", "flipper": "front_right", "event": "applied"}]},
  {"id": "430", "night": "2019-08-01", "beach": "Playa Norte", "activity": "crawl", "species": "green", "shell_cm": null,
   "tags": [
     {"number": "CR4102", "flipper": "front_left"},
     {"number": "NT2207", "flipper": "front_right"}]},
  {"id": "433", "night": "2019-08-02", "beach": "Playa Norte", "activity": "nest", "species": "green", "shell_cm": 104.4,
   "tags": [
     {"number": "CR4102", "flipper": "front_left"},
     {"number": "NT2207", "flipper": "front_right"}]},
  {"id": "977", "night": "2025-07-30", "beach": "Playa Norte", "activity": "nest", "species": "green", "shell_cm": 106.0,
   "tags": [
     {"number": "PS7719", "flipper": "front_left"},
     {"number": "NT2207", "flipper": "front_right", "event": "removed"},
     {"number": "NT5561", "flipper": "front_right", "event": "applied"}]},
  {"id": "610", "night": "2021-08-14", "beach": "Playa Norte", "activity": "nest", "species": "green", "shell_cm": 99.5,
   "tags": [
     {"number": "NT3340", "flipper": "front_left", "event": "applied"},
     {"number": "CR1284", "flipper": "front_right"}]},
  {"id": "902", "night": "2024-08-03", "beach": "Playa Norte", "activity": "nest", "species": "green", "shell_cm": 100.2,
   "tags": [
     {"number": "NT3340", "flipper": "front_left"},
     {"number": "NT4915", "flipper": "front_right", "event": "applied"}]}
]
