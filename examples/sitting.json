{
  "standing_orders": {
    "ordinary": {
      "quorum": {"minimum": "more than 1/2", "counts_proxies": true},
      "majority": {"share": "more than 1/2", "base": "yes_and_no"},
      "proxies": {"max_held": 1, "same_region_only": true}
    },
    "constitutional": {
      "quorum": {"minimum": "at least 2/3", "counts_proxies": false},
      "majority": {"share": "at least 2/3", "base": "yes_no_and_abstain"},
      "regional": {
        "regions": "at least 3",
        "majority": {"share": "more than 1/2", "base": "yes_and_no"}
      },
      "proxies": {"max_held": 1}
    }
  },
  "regions": ["North", "Coast", "Islands"],
  "roll": [
    {"name": "Amara", "region": "North"},
    {"name": "Ben", "region": "North"},
    {"name": "Chloé", "region": "North"},
    {"name": "Dev", "region": "North"},
    {"name": "Elif", "region": "Coast"},
    {"name": "Finn", "region": "Coast"},
    {"name": "Grace", "region": "Coast"},
    {"name": "Hamza", "region": "Islands"},
    {"name": "Isla", "region": "Islands"},
    {"name": "Jun", "region": "Islands"}
  ],
  "present": ["Amara", "Ben", "Chloé", "Elif", "Finn", "Grace", "Hamza", "Isla"],
  "proxies": [{"member": "Dev", "holder": "Amara"}],
  "motions": [
    {
      "title": "Free buses for under-18s",
      "kind": "ordinary",
      "ballots": [
        {"member": "Amara", "vote": "yes"},
        {"member": "Ben", "vote": "no"},
        {"member": "Chloé", "vote": "abstain"},
        {"member": "Dev", "vote": "yes", "cast_by": "Amara"},
        {"member": "Elif", "vote": "yes"},
        {"member": "Finn", "vote": "no"},
        {"member": "Hamza", "vote": "yes"},
        {"member": "Isla", "vote": "yes"},
        {"member": "Jun", "vote": "no", "cast_by": "Isla"}
      ]
    },
    {
      "title": "Two-year terms",
      "kind": "constitutional",
      "ballots": [
        {"member": "Amara", "vote": "yes"},
        {"member": "Ben", "vote": "yes"},
        {"member": "Chloé", "vote": "yes"},
        {"member": "Dev", "vote": "yes", "cast_by": "Amara"},
        {"member": "Elif", "vote": "yes"},
        {"member": "Finn", "vote": "yes"},
        {"member": "Grace", "vote": "abstain"},
        {"member": "Hamza", "vote": "no"},
        {"member": "Isla", "vote": "yes"}
      ]
    },
    {
      "title": "Pizza at every sitting",
      "kind": "ordinary",
      "present": ["Amara", "Ben", "Finn"],
      "ballots": [
        {"member": "Amara", "vote": "yes"},
        {"member": "Ben", "vote": "yes"},
        {"member": "Dev", "vote": "yes", "cast_by": "Amara"},
        {"member": "Finn", "vote": "yes"}
      ]
    }
  ]
}
