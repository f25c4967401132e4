{
  "steps": [
    {"name": "Extract DNA", "takes": "2h", "hands_on": true,
     "wait": {"shortest": "0m", "longest": "6h"}},
    {"name": "Set up capture", "takes": "45m", "hands_on": true},
    {"name": "Hybridize", "takes": "16h", "hands_on": false, "instrument": "cycler",
     "wait": {"shortest": "0m", "longest": "30m"}},
    {"name": "Wash and pool", "takes": "3h", "hands_on": true,
     "wait": {"shortest": "30m", "longest": "1d"}},
    {"name": "Load flow cell", "takes": "30m", "hands_on": true, "instrument": "sequencer"},
    {"name": "Sequence", "takes": "1d5h", "hands_on": false, "instrument": "sequencer"}
  ]
}
