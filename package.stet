stet 55 sha384:26ddffcae810c9e652173bd82c143449b901fbec22662ef3d37be99e9c436ea6b13803723d2f2c6d0cbd96cded67af8a

// The layers. Physics knows nothing of the ledger, and the ledger nothing of the command.
folder src/physics restricted
folder src/ledger trusted
folder src/command trusted

// All that this program may access.
limits src/main.stet
  may edit $--ledger, ledger
  only src/ledger/journal may use files

// This script writes a large journal for the built program to read.
limits test/large.stet
  may edit ledger
  may run $PROGRAM *
  only test/large may use files
