const sample = """
  1000-2000 r--p 00000000 fe:00 7          /opt/my app/libz.so.1
  Anonymous:             0 kB
  2000-3000 r-xp 00001000 fe:00 7          /opt/my app/libz.so.1
  3000-4000 rw-p 00002000 fe:00 7          /opt/my app/libz.so.1
  Anonymous:             0 kB
  Swap:                  4 kB
  VmFlags: rd wr mr mw me ac
  4000-5000 r-xp 00001000 fe:00 7          /opt/link.so (deleted)
  5000-6000 r-xp 00000000 103:1a2 7        /mnt/libz.so.1
  6000-7000 rw-p 00000000 00:00 0
  Anonymous:             4 kB
  7000-8000 r--p 00000000 fe:00 8          /only/read.so
  8000-9000 r-xs 00000000 00:01 9          /memfd:jit (deleted)
  ffffffffff600000-ffffffffff601000 --xp 00000000 00:00 0   [vsyscall]
  """

test "a file is known by its device and inode, and only loaded files count" {
  expect loaded_files(parse(sample)) == [
    MappedFile {
      id: FileId { device: 0xfe00, inode: 7 },
      name: "/opt/my app/libz.so.1",
      other_names: ["/opt/link.so (deleted)"],
      signs: Signs { has_code: true, has_written_pages: true, has_segments: true },
    },
    MappedFile {
      id: FileId { device: 0x1103a2, inode: 7 },
      name: "/mnt/libz.so.1",
      other_names: [],
      signs: Signs { has_code: true },
    },
  ]
}

test "a library with data but no code counts" {
  expect loaded_files(parse("1-2 rw-p 0 08:01 5 /libdata.so\nAnonymous: 4 kB\n")).size == 1
}

test "a library with no code still counts once it has lost its written pages" {
  header = "1-2 r--p 0 08:01 5 /libdata.so\nVmFlags: rd mr mw me \n"
  relocated = "2-3 r--p 1000 08:01 5 /libdata.so\nAnonymous: 0 kB\nVmFlags: rd mr mw me ac \n"
  expect loaded_files(parse(header + relocated)).map(file => file.signs.has_segments) == [true]
  expect loaded_files(parse(each(header, relocated).repeat(2))).is_empty()
  expect loaded_files(parse(header + relocated.replace(" 5 ", " 6 "))).is_empty()
}

test "a name may be meant as it's printed, or not" {
  files = loaded_files(parse(`1-2 r-xp 0 08:01 5 /a\012b (deleted)`))
  expect files[0].possible_paths() == [`/a\012b (deleted)`, "/a\nb (deleted)", `/a\012b`, "/a\nb"]
}

expect parse("").is_empty()
expect parse("1-2 r-xp 0 08:01 18446744073709551615 /a")[0].id.inode == -1
expect parse("1-2 r-xp 0 08:01 5 /a\n1-2 r-xp 0 0801 5 /a") fails MalformedMap { line_number: 2 }
