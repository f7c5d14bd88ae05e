{
  "standing_orders": {
    "ordinary": {
      "quorum": {"minimum": "more than 1/2", "counts_proxies": true},
      "majority": {"share": "more than 1/2", "base": "yes_and_no"},
      "proxies": {"max_held": 1, "same_region_only": true}
    },
    "constitutional": {
      "quorum": {"minimum": "at least 2/3", "counts_proxies": false},
      "majority": {"share": "at least 2/3", "base": "yes_no_and_abstain"},
      "regional": {
        "regions": "at least 3",
        "majority": {"share": "more than 1/2", "base": "yes_and_no"}
      },
      "proxies": {"max_held": 1}
    }
  },
  "regions": ["North", "Coast", "Islands"]
}
