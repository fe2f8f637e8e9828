{"at":"2026-03-14T09:06:02Z","type":"copied","clip":"A001C001","folder":"/Volumes/RAID/day1"}
{"at":"2026-03-14T09:07:03Z","type":"copied","clip":"A001C002","folder":"/Volumes/RAID/day1"}
{"at":"2026-03-14T09:10:06Z","type":"copied","clip":"A001C001","folder":"/Volumes/Shuttle1/day1"}
{"at":"2026-03-14T09:11:07Z","type":"copied","clip":"A001C002","folder":"/Volumes/Shuttle1/day1"}
{"at":"2026-03-14T09:19:11Z","type":"copied","clip":"B001C001","folder":"/Volumes/RAID/day1"}
{"at":"2026-03-14T09:20:12Z","type":"copied","clip":"B001C002","folder":"/Volumes/RAID/day1"}
{"at":"2026-03-14T09:23:15Z","type":"copied","clip":"B001C001","folder":"/Volumes/Shuttle2/day1"}
{"at":"2026-03-14T09:24:16Z","type":"copied","clip":"B001C002","folder":"/Volumes/Shuttle2/day1"}
{"at":"2026-03-14T09:32:20Z","type":"copied","clip":"S001C001","folder":"/Volumes/RAID/day1"}
{"at":"2026-03-14T09:34:22Z","type":"copied","clip":"S001C001","folder":"/Volumes/Edit/day1"}
{"at":"2026-03-14T09:44:26Z","type":"copied","clip":"A002C001","folder":"/Volumes/RAID/day1"}
{"at":"2026-03-14T09:45:27Z","type":"copied","clip":"A002C002","folder":"/Volumes/RAID/day1"}
{"at":"2026-03-14T09:46:28Z","type":"copied","clip":"A002C003","folder":"/Volumes/RAID/day1"}
{"at":"2026-03-14T09:47:29Z","type":"copied","clip":"A002C004","folder":"/Volumes/RAID/day1"}
{"at":"2026-03-14T09:54:34Z","type":"queued","job":"j2","kind":"copy","card":"A002","folder":"/Volumes/Shuttle1/day1"}
{"at":"2026-03-14T09:54:36Z","type":"queued","job":"j4","kind":"copy","card":"B002","folder":"/Volumes/RAID/day1"}
{"at":"2026-03-14T09:54:38Z","type":"queued","job":"j6","kind":"copy","card":"B002","folder":"/Volumes/Shuttle1/day1"}
{"at":"2026-03-14T09:54:40Z","type":"queued","job":"j8","kind":"copy","card":"B001","folder":"/Volumes/Shuttle2/day1"}
