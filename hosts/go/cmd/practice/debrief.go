package main

import (
	"fmt"
	"slices"

	"chatroom"
)

// debrief prints each flare-up as a tree, and then the report card.
func (p *practice) debrief() error {
	flareUps, err := p.chat.FlareUps()
	if err != nil {
		return err
	}
	actions, err := p.chat.Actions()
	if err != nil {
		return err
	}
	card, err := p.chat.ReportCard()
	if err != nil {
		return err
	}
	for _, flareUp := range flareUps {
		kind := "Buzz"
		if flareUp.Kind == chatroom.Squabble {
			kind = "Squabble"
		}
		fmt.Fprintf(p.out, "\n%s, %s\n", kind, p.spark(flareUp.Spark, actions))
		p.printPosts(flareUp.Posts, "")
		fmt.Fprintln(p.out, p.ending(flareUp, actions))
	}
	p.printCard(card)
	return nil
}

func (p *practice) printPosts(posts []*chatroom.Post, indent string) {
	for i, post := range posts {
		branch, below := "├─ ", "│  "
		if i == len(posts)-1 {
			branch, below = "└─ ", "   "
		}
		note := ""
		if post.DeletedBy != chatroom.None {
			note = fmt.Sprintf("  (deleted, seen by %d)", post.Readers)
		}
		fmt.Fprintln(p.out, indent+branch+p.line(post.Message)+note)
		p.printPosts(post.Replies, indent+below)
	}
}

func (p *practice) spark(cause chatroom.Cause, actions []chatroom.Action) string {
	switch cause.Kind {
	case chatroom.AfterEvent:
		return "sparked by " + p.topics[cause.Event]
	case chatroom.AfterAction:
		return "sparked by " + p.describe(actions[cause.Action])
	}
	return "out of the blue"
}

func (p *practice) ending(flareUp chatroom.FlareUp, actions []chatroom.Action) string {
	ending := flareUp.Ending
	switch ending.Kind {
	case chatroom.Fizzled:
		return "It fizzled out."
	case chatroom.Calmed:
		if isAmong(flareUp.Posts, ending.Message) {
			return fmt.Sprintf("It was calmed by #%d.", ending.Message)
		}
		quote := p.line(p.messages[ending.Message])
		return fmt.Sprintf("It was calmed by #%d, which was said elsewhere:\n%s", ending.Message, quote)
	case chatroom.Moderated:
		return "It was ended by " + p.describe(actions[ending.Action]) + "."
	case chatroom.WalkedOut:
		return "It ended when " + p.names[ending.Viewer] + " walked out."
	}
	return "It's still going."
}

// isAmong says whether a message is one of these posts, or is anywhere below one.
func isAmong(posts []*chatroom.Post, id chatroom.MessageID) bool {
	return slices.ContainsFunc(posts, func(post *chatroom.Post) bool {
		return post.ID == id || isAmong(post.Replies, id)
	})
}
