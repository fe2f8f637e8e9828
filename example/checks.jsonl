{"at":"2026-03-14T09:08:04Z","type":"checked","clip":"A001C001","folder":"/Volumes/RAID/day1","size":12400000000,"fingerprint":"5b33e82d9c3e4108"}
{"at":"2026-03-14T09:09:05Z","type":"checked","clip":"A001C002","folder":"/Volumes/RAID/day1","size":8100000000,"fingerprint":"dd1022a9c4e4a55e"}
{"at":"2026-03-14T09:12:08Z","type":"checked","clip":"A001C001","folder":"/Volumes/Shuttle1/day1","size":12400000000,"fingerprint":"5b33e82d9c3e4108"}
{"at":"2026-03-14T09:13:09Z","type":"checked","clip":"A001C002","folder":"/Volumes/Shuttle1/day1","size":8100000000,"fingerprint":"dd1022a9c4e4a55e"}
{"at":"2026-03-14T09:21:13Z","type":"checked","clip":"B001C001","folder":"/Volumes/RAID/day1","size":21700000000,"fingerprint":"9805ee1357243394"}
{"at":"2026-03-14T09:22:14Z","type":"checked","clip":"B001C002","folder":"/Volumes/RAID/day1","size":5200000000,"fingerprint":"52ddbd9c40afcf05"}
{"at":"2026-03-14T09:25:17Z","type":"checked","clip":"B001C001","folder":"/Volumes/Shuttle2/day1","size":21700000000,"fingerprint":"9805ee1357243394"}
{"at":"2026-03-14T09:26:18Z","type":"checked","clip":"B001C002","folder":"/Volumes/Shuttle2/day1","size":5200000000,"fingerprint":"52ddbd9c40afcf05"}
{"at":"2026-03-14T09:33:21Z","type":"checked","clip":"S001C001","folder":"/Volumes/RAID/day1","size":1300000000,"fingerprint":"0deb3944e21f466b"}
{"at":"2026-03-14T09:35:23Z","type":"checked","clip":"S001C001","folder":"/Volumes/Edit/day1","size":1300000000,"fingerprint":"0deb3944e21f466b"}
{"at":"2026-03-14T09:38:24Z","type":"failed","clip":"B001C002","folder":"/Volumes/Shuttle2/day1"}
{"at":"2026-03-14T09:48:30Z","type":"checked","clip":"A002C001","folder":"/Volumes/RAID/day1","size":41000000000,"fingerprint":"c3aaf23b956d0707"}
{"at":"2026-03-14T09:49:31Z","type":"checked","clip":"A002C002","folder":"/Volumes/RAID/day1","size":63500000000,"fingerprint":"4937324999c23de7"}
{"at":"2026-03-14T09:54:33Z","type":"queued","job":"j1","kind":"verify","card":"A002","folder":"/Volumes/RAID/day1"}
{"at":"2026-03-14T09:54:35Z","type":"queued","job":"j3","kind":"verify","card":"A002","folder":"/Volumes/Shuttle1/day1"}
{"at":"2026-03-14T09:54:37Z","type":"queued","job":"j5","kind":"verify","card":"B002","folder":"/Volumes/RAID/day1"}
{"at":"2026-03-14T09:54:39Z","type":"queued","job":"j7","kind":"verify","card":"B002","folder":"/Volumes/Shuttle1/day1"}
{"at":"2026-03-14T09:54:41Z","type":"queued","job":"j9","kind":"verify","card":"B001","folder":"/Volumes/Shuttle2/day1"}
{"at":"2026-03-14T09:54:42Z","type":"started","job":"j1"}
