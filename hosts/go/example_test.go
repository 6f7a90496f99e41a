package chatroom_test

import (
	"fmt"
	"log"

	"chatroom"
)

// Its output is pinned, so this also shows that a seed gives the same chat in every process.
func Example() {
	chat, err := chatroom.New(1, "the speedrun", []chatroom.Template{
		{Tone: chatroom.Chatter, Text: "enjoying {topic}"},
		{Tone: chatroom.Cheer, Text: "{topic}!!!"},
		{Tone: chatroom.Catchphrase, Text: "{phrase}"},
		{Tone: chatroom.Question, Text: "what's up with {topic}?"},
		{Tone: chatroom.Answer, Text: "@{name} see the pinned note"},
		{Tone: chatroom.Thanks, Text: "thanks @{name}"},
		{Tone: chatroom.Jab, Text: "{topic} is a snooze"},
		{Tone: chatroom.Retort, Text: "@{name} says the turnip"},
		{Tone: chatroom.Calming, Text: "@{name} it's only a game"},
		{Tone: chatroom.Complaint, Text: "mods, really?"},
	})
	check(err)
	defer chat.Close()

	for _, name := range []string{"ann", "bo", "cy", "di", "ed", "flo"} {
		_, err := chat.Join(name, chatroom.Temperament{Chattiness: 0.5, Temper: 0.9, Patience: 0.5})
		check(err)
	}
	_, err = chat.Announce(chatroom.Event{Kind: chatroom.Controversy, Topic: "easy mode", Strength: 1})
	check(err)

	for range 40 {
		update, err := chat.Tick()
		check(err)
		for _, message := range update.Messages {
			fmt.Println(message.Tick, message.Text)
			if message.Tone == chatroom.Retort {
				check(chat.Delete(message.ID))
				check(chat.TimeOut(message.Author, 60))
			}
		}
	}

	check(chat.End())
	flareUps, err := chat.FlareUps()
	check(err)
	for _, flareUp := range flareUps {
		fmt.Println("ended by the moderator:", flareUp.Ending.Kind == chatroom.Moderated)
	}
	// Output:
	// 3 easy mode is a snooze
	// 3 easy mode is a snooze
	// 3 easy mode is a snooze
	// 5 easy mode is a snooze
	// 8 @bo says the turnip
	// 10 easy mode is a snooze
	// ended by the moderator: true
}

func check(err error) {
	if err != nil {
		log.Fatal(err)
	}
}
