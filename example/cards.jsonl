{"at":"2026-03-14T09:05:01Z","type":"card","card":"A001","clips":[{"clip":"A001C001","name":"C0001.mov","size":12400000000,"fingerprint":"5b33e82d9c3e4108"},{"clip":"A001C002","name":"C0002.mov","size":8100000000,"fingerprint":"dd1022a9c4e4a55e"}]}
{"at":"2026-03-14T09:18:10Z","type":"card","card":"B001","clips":[{"clip":"B001C001","name":"C0001.mov","size":21700000000,"fingerprint":"9805ee1357243394"},{"clip":"B001C002","name":"C0002.mov","size":5200000000,"fingerprint":"52ddbd9c40afcf05"}]}
{"at":"2026-03-14T09:31:19Z","type":"card","card":"S001","clips":[{"clip":"S001C001","name":"C0001.mov","size":1300000000,"fingerprint":"0deb3944e21f466b"}]}
{"at":"2026-03-14T09:43:25Z","type":"card","card":"A002","clips":[{"clip":"A002C001","name":"C0001.mov","size":41000000000,"fingerprint":"c3aaf23b956d0707"},{"clip":"A002C002","name":"C0002.mov","size":63500000000,"fingerprint":"4937324999c23de7"},{"clip":"A002C003","name":"C0003.mov","size":38200000000,"fingerprint":"08629ecb09149503"},{"clip":"A002C004","name":"C0004.mov","size":55900000000,"fingerprint":"29c5f57605879fbe"}]}
{"at":"2026-03-14T09:54:32Z","type":"card","card":"B002","clips":[{"clip":"B002C001","name":"C0001.mov","size":9600000000,"fingerprint":"73751e8608b40ca6"},{"clip":"B002C002","name":"C0002.mov","size":14300000000,"fingerprint":"fec3283e65d46026"}]}
