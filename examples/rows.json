{
  "bar": {"length_mm": 1000, "width_mm": 60, "thickness_mm": 10},
  "plastic": {"absorption_length_mm": 2100},
  "finish": {"surface": "polished", "wrap": "foil"},
  "sensors": [
    {"name": "near", "face": "left", "y_mm": [3, 9], "z_mm": [2, 8], "efficiency": 0.4,
     "row": {"count": 6, "along": "y", "pitch_mm": 9.6}},
    {"name": "far", "face": "right", "y_mm": [3, 9], "z_mm": [2, 8], "efficiency": 0.4,
     "row": {"count": 6, "along": "y", "pitch_mm": 9.6}}
  ],
  "target": {"photons_per_event": 20000, "threshold_photoelectrons": 40, "detected_percent": 99},
  "timing": {"ends": [["near"], ["far"]], "trigger_photoelectrons": 5, "resolution_ns": 0.2, "jitter_ns": 0.05}
}
