stet 55 sha384:26ddffcae810c9e652173bd82c143449b901fbec22662ef3d37be99e9c436ea6b13803723d2f2c6d0cbd96cded67af8a

// A process can load a library from anywhere. Nothing may be written, run or connected to.
limits src/main.stet
  may read anything
  only src/process, src/elf_image, src/binding_log may use files
  only src/process may use system.any_path
