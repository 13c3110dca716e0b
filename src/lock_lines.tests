const file = FileId { device: 0xfe00, inode: 77 }

test "the table gives every kind of lock, and leaves out those who are waiting" {
  listing = """
    1: FLOCK  ADVISORY  WRITE 20 fe:00:77 0 EOF
    1: -> FLOCK  ADVISORY  WRITE 21 fe:00:77 0 EOF
    2: POSIX  ADVISORY  READ 22 fe:00:77 128 255
    3: OFDLCK ADVISORY  WRITE -1 fe:00:77 0 EOF
    4: LEASE  ACTIVE    READ 23 fe:00:77 0 EOF
    5: LEASE  BREAKING  UNLCK 24 fe:00:77 0 EOF
    """
  expect in_table(listing) == [
    LockLine { kind: :flock, mode: :exclusive, taker: 20, file },
    LockLine { kind: :posix, mode: :shared, taker: 22, file },
    LockLine { kind: :ofd, mode: :exclusive, taker: -1, file },
    LockLine { kind: :lease, mode: :exclusive, taker: 23, file },
    LockLine { kind: :lease, mode: :exclusive, taker: 24, file },
  ]
}

test "a descriptor's locks follow its other details" {
  details = "pos:\t0\nflags:\t0100000\nmnt_id:\t32\nino:\t77\n"
  expect in_fdinfo(details) == []
  expect in_fdinfo("{details}lock:\t1: FLOCK  ADVISORY  READ 20 fe:00:77 0 EOF\n")
    == [LockLine { kind: :flock, mode: :shared, taker: 20, file }]
}

expect in_table("") == []
expect in_table("1: NOVEL  ADVISORY  WRITE 20 fe:00:77 0 EOF") is none
expect in_table("1: FLOCK  ADVISORY  WRITE 20") is none
expect parse_file("103:1a5:9") == FileId { device: 0x1103a5, inode: 9 }
expect parse_file("00:2c:18446744073709551615") == FileId { device: 0x2c, inode: -1 }

test "the maps give each file by its device and inode, whatever its name" {
  maps = """
    7f3a5000-7f3a6000 r--s 00000000 fe:00 77          /srv/old map -> new (deleted)
    7f3a6000-7f3a7000 ---p 00001000 fe:00 78          /srv/routes
    7f3a7000-7f3a8000 rw-p 00000000 00:00 0
    """
  expect files_in_maps(maps)?.keys()
    == [file, FileId { ..file, inode: 78 }, FileId { device: 0, inode: 0 }]
}

expect files_in_maps("7f3a5000-7f3a6000 r--s 00000000 fe:00") is none
