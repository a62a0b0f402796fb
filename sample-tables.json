{
  "hoses": {
    "0.75": {
      "rated_psi": 200,
      "section_feet": 50,
      "friction_per_100_feet": [
        { "gpm": 5, "psi": 2.8 }, { "gpm": 10, "psi": 11 }, { "gpm": 15, "psi": 24.8 }
      ]
    },
    "1": {
      "rated_psi": 300,
      "section_feet": 100,
      "friction_per_100_feet": [
        { "gpm": 5, "psi": 0.6 }, { "gpm": 10, "psi": 2.5 }, { "gpm": 20, "psi": 10 },
        { "gpm": 30, "psi": 22.5 }, { "gpm": 40, "psi": 40 }, { "gpm": 50, "psi": 62.5 }
      ]
    },
    "1.5": {
      "rated_psi": 300,
      "section_feet": 100,
      "friction_per_100_feet": [
        { "gpm": 10, "psi": 0.4 }, { "gpm": 20, "psi": 1.4 }, { "gpm": 30, "psi": 3.2 },
        { "gpm": 40, "psi": 5.6 }, { "gpm": 50, "psi": 8.8 }, { "gpm": 60, "psi": 12.6 },
        { "gpm": 80, "psi": 22.4 }, { "gpm": 100, "psi": 35 }, { "gpm": 120, "psi": 50.4 }
      ]
    },
    "2.5": {
      "rated_psi": 300,
      "section_feet": 50,
      "friction_per_100_feet": [
        { "gpm": 50, "psi": 0.5 }, { "gpm": 100, "psi": 2 }, { "gpm": 150, "psi": 4.5 },
        { "gpm": 200, "psi": 8 }, { "gpm": 250, "psi": 12.5 }, { "gpm": 300, "psi": 18 }
      ]
    }
  },
  "nozzles": {
    "mop-5": { "gpm": 5, "psi": 30 },
    "tip-10": { "gpm": 10, "psi": 50 },
    "tip-30": { "gpm": 30, "psi": 50 },
    "fog-20": { "gpm": 20, "psi": 100 },
    "fog-60": { "gpm": 60, "psi": 100 }
  },
  "pumps": {
    "mini": {
      "min_intake_psi": 10,
      "capacity": [
        { "gpm": 0, "psi": 120 }, { "gpm": 20, "psi": 100 }, { "gpm": 40, "psi": 60 },
        { "gpm": 50, "psi": 30 }
      ]
    },
    "portable": {
      "min_intake_psi": 20,
      "capacity": [
        { "gpm": 0, "psi": 360 }, { "gpm": 20, "psi": 310 }, { "gpm": 40, "psi": 250 },
        { "gpm": 60, "psi": 170 }, { "gpm": 80, "psi": 80 }
      ]
    },
    "engine": {
      "min_intake_psi": 20,
      "capacity": [
        { "gpm": 0, "psi": 400 }, { "gpm": 100, "psi": 350 }, { "gpm": 200, "psi": 250 },
        { "gpm": 300, "psi": 150 }
      ]
    }
  }
}
