module chatroom

go 1.23
