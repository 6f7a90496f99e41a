#include <stdlib.h>
#include "lib/chatroom.h"

// The header defines these types as macros too, which cgo rejects if two files use them.
#undef chatroom_Str
#undef chatroom_Text
