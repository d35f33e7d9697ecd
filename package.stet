stet 55 sha384:26ddffcae810c9e652173bd82c143449b901fbec22662ef3d37be99e9c436ea6b13803723d2f2c6d0cbd96cded67af8a

// All that this program may access. If its code needs more, stet check says what to add.
// `moved` calls nobody, but --to has to be listed for it to be parsed as a URL.
// The logs are only read for their last byte, to see whether a write broke off.
limits src/main.stet
  may run nothing
  may connect to $DISTRIBUTOR_A_URL with DISTRIBUTOR_A_TOKEN, $DISTRIBUTOR_B_URL with DISTRIBUTOR_B_TOKEN, $--to
  may read $--licenses, /dev/stdout, /dev/stderr
  may edit $--state
  only src/main, src/distributors may use network
