stet 55 sha384:26ddffcae810c9e652173bd82c143449b901fbec22662ef3d37be99e9c436ea6b13803723d2f2c6d0cbd96cded67af8a

// The job may be any command, and a request may name any file. Only files in /proc are opened.
limits src/main.stet
  may run anything
  may read anything
  may listen on $--socket
  may connect to $--socket, args
  only src/launch may use exec.any_program
  only src/lookups may use system.any_path
