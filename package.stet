stet 55 sha384:26ddffcae810c9e652173bd82c143449b901fbec22662ef3d37be99e9c436ea6b13803723d2f2c6d0cbd96cded67af8a

// All that this program may access. If its code needs more, stet check says what to add.
limits src/main.stet
  may read each $--passphrase-file, /proc, /dev/tty, /dev/stdin
  may run anything
  only src/transcript may use io.write_stdout
  only src/source, src/activity, src/proc, src/leader may use files
  only src/child, src/handshake, src/launcher, src/leader, src/orphans may use programs
