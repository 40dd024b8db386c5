stet 55 sha384:26ddffcae810c9e652173bd82c143449b901fbec22662ef3d37be99e9c436ea6b13803723d2f2c6d0cbd96cded67af8a

// All that this program may access. If its code needs more, stet check says what to add.
limits src/main.stet
  // The customer types the paths of attachments.
  may read anything
  may edit args
  only src/interview may use system.any_path

  // The modules that see secret answers can't write a file, and only src/secrets has the key.
  only src/workspace, src/sealed, src/digest may use files except files.read
  only src/secrets may use keys, src/dialog.read_hidden_line
  only src/dialog may use terminal.read_secret

  // Ctrl-C reaches the program as a key, so it has to send that signal itself.
  only src/keyboard may use ProcessControl.signal_group
