stet 55 sha384:26ddffcae810c9e652173bd82c143449b901fbec22662ef3d37be99e9c436ea6b13803723d2f2c6d0cbd96cded67af8a

// All that this program may access. If its code needs more, stet check says what to add.
limits src/main.stet
  // The journal is beside the tree, so the folder that holds them both is listed too.
  may edit $1, $1/..
  // It reads the system's table of mounts, and the marks on all the folders above the tree.
  may read anything
  may run /proc/self/exe worker -- *, /proc/self/exe worker --accept-changes -- *, sync -f -- *
  only src/tree may use system.any_path
