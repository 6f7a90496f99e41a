package main

// How actions, messages and times are written, in the live chat, the debrief and the card alike.

import (
	"fmt"

	"chatroom"
)

func (p *practice) describe(action chatroom.Action) string {
	switch {
	case action.Kind == chatroom.Deletion:
		return fmt.Sprintf("the deletion of #%d", action.Message)
	case action.Kind == chatroom.Warning:
		return "a warning for " + p.names[action.Viewer]
	case action.Kind == chatroom.Timeout:
		return fmt.Sprintf("a %ds timeout for %s", action.Ticks, p.names[action.Viewer])
	case action.Ticks == 0:
		return "the end of slow mode"
	}
	return fmt.Sprintf("%ds slow mode", action.Ticks)
}

func (p *practice) line(m chatroom.Message) string {
	return fmt.Sprintf("%s #%d %s: %s", clock(m.Tick), m.ID, p.names[m.Author], m.Text)
}

func clock(tick int) string { return fmt.Sprintf("%d:%02d", tick/60, tick%60) }
