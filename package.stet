stet 55 sha384:26ddffcae810c9e652173bd82c143449b901fbec22662ef3d37be99e9c436ea6b13803723d2f2c6d0cbd96cded67af8a

// All that this program may access. If its code needs more, stet check says what to add.
limits src/main.stet
  // It reads $1 and $--resume, writes $--log, and makes a .spent file beside either log. A name
  // beside a file can't be listed unless its folder is, and a log may be in any folder.
  may edit anything
  only src/main, src/logged_run, src/spent may use files
