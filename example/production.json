{
  "name": "Night Ferry",
  "copies": 2,
  "drives": [
    {"name": "RAID", "folders": ["/Volumes/RAID", "/Volumes/Edit"], "mb_per_second": 400},
    {"name": "Shuttle 1", "folders": ["/Volumes/Shuttle1"], "mb_per_second": 160},
    {"name": "Shuttle 2", "folders": ["/Volumes/Shuttle2"], "mb_per_second": 160}
  ]
}
