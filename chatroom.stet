// A simulated livestream audience, for a trainee moderator to practice on.
