// What passes between the two sides, which are in sender.stet and receiver.stet.

import ./wire { MessageId }

// Only the bytes need to be sent, since the id is in them too.
//
// This has to stay in this file. A program that stores a Message has recorded the file's name, and
// couldn't be released unchanged if it moved (test/stored.sh).
pub data Message { id: MessageId, bytes: List<u8> }
