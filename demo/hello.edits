take first.cast
cut from before "eh" to gone "eh"   # a typo that was rubbed out
hold 1s at 2nd "Hello, world"       # once typed, and once printed
splice at before "sq" into retake.cast from before "se"
hold 2s at "$ "                     # the next prompt
cut from here to end
