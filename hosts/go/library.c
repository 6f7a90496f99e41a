#include "lib/chatroom_rt.c"
#include "lib/chatroom_try.c"
