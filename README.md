# Rain grid fade margins
Says how much signal margin a satellite ground station needs, so that rain interrupts it no more
often than a target allows.
