package main

// Plays this app's cast and stream many times over, to measure a way of moderating.

import "chatroom"

// A moderator acts before each tick. The messages so far are by tick, from an empty tick 0.
type moderator func(chat *chatroom.Chat, posted [][]chatroom.Message)

func absent(*chatroom.Chat, [][]chatroom.Message) {}

// An outcome is a total over all the seeds.
type outcome struct {
	hostile            int // jabs and retorts
	complaints         int
	frustrated         int // viewers who left for that reason
	kept               int // viewers who stayed to the end
	excessive          int // actions with that verdict
	moderated          int // flare-ups that the moderator is said to have ended
	moderatedSquabbles int
}

// play runs a session for each seed from 1 to seeds.
func play(seeds, viewers, ticks int, moderate moderator) (total outcome) {
	for seed := range uint64(seeds) {
		chat := must(chatroom.New(seed+1, title, templates()))
		for n := range viewers {
			must(chat.Join(viewer(n)))
		}
		posted, present := [][]chatroom.Message{nil}, viewers
		for now := range ticks {
			moderate(chat, posted)
			if event, isDue := events[now%streamLength]; isDue {
				must(chat.Announce(event))
			}
			update := must(chat.Tick())
			posted, present = append(posted, update.Messages), update.Present
			total.addUpdate(update)
		}
		total.kept += present
		total.addDebrief(must(chat.FlareUps()), must(chat.ReportCard()))
		chat.Close()
	}
	return total
}

func (o *outcome) addUpdate(update chatroom.Update) {
	o.hostile += len(offenders(update.Messages))
	for _, message := range update.Messages {
		if message.Tone == chatroom.Complaint {
			o.complaints++
		}
	}
	for _, departure := range update.Departures {
		if departure.Reason == chatroom.Frustrated {
			o.frustrated++
		}
	}
}

func (o *outcome) addDebrief(flareUps []chatroom.FlareUp, card chatroom.ReportCard) {
	for _, flareUp := range flareUps {
		if flareUp.Ending.Kind == chatroom.Moderated {
			o.moderated++
			if flareUp.Kind == chatroom.Squabble {
				o.moderatedSquabbles++
			}
		}
	}
	for _, mark := range card.Marks {
		if mark.Verdict == chatroom.Excessive {
			o.excessive++
		}
	}
}

// offenders returns the author of each jab and retort.
func offenders(messages []chatroom.Message) (authors []chatroom.ViewerID) {
	for _, message := range messages {
		if message.Tone == chatroom.Jab || message.Tone == chatroom.Retort {
			authors = append(authors, message.Author)
		}
	}
	return authors
}

func must[T any](value T, err error) T {
	check(err)
	return value
}

func check(err error) {
	if err != nil {
		panic(err)
	}
}
