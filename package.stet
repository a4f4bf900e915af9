stet 55 sha384:26ddffcae810c9e652173bd82c143449b901fbec22662ef3d37be99e9c436ea6b13803723d2f2c6d0cbd96cded67af8a

// All that this program may access. If its code needs more, stet check says what to add.
limits src/main.stet
  // An edit list may name a take in any folder.
  may read anything
  only src/files may use system.any_path
  // It only asks whether a still and its recording would be one file.
  only src/files may use file_details.resolve_link
  // A still goes beside the `-o` file, in any folder, and a limit has no way to name that. The claims
  // in src/main.stet and src/files.stet say which files are written.
  may edit anything
  only src/files, src/recorder may use files
  // `record` runs whichever command its user names.
  may run anything
  only src/main may use exec.any_program
