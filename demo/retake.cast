{"version":2,"width":60,"height":12,"env":{"TERM":"xterm-256color"}}
[0.001555,"o","\u001b[?2004h\u001b[1;32m$\u001b[m "]
[0.598172,"o","e"]
[0.673516,"o","c"]
[0.792612,"o","h"]
[0.924857,"o","o"]
[1.044056,"o"," "]
[1.193432,"o","H"]
[1.299049,"o","e"]
[1.415916,"o","l"]
[1.513645,"o","l"]
[1.597085,"o","o"]
[1.739658,"o",","]
[1.802474,"o"," "]
[1.933452,"o","w"]
[2.058576,"o","o"]
[2.207893,"o","r"]
[2.324845,"o","l"]
[2.445979,"o","d"]
[2.579211,"o","\r\n\u001b[?2004l\r"]
[2.579289,"o","Hello, world\r\n\u001b[?2004h"]
[2.579298,"o","\u001b[1;32m$\u001b[m "]
[3.423131,"o","s"]
[3.545266,"o","e"]
[3.608779,"o","q"]
[3.718583,"o"," "]
[3.789104,"o","3"]
[3.898788,"o","\r\n\u001b[?2004l\r"]
[3.900118,"o","1\r\n2\r\n3\r\n"]
[3.900250,"o","\u001b[?2004h\u001b[1;32m$\u001b[m "]
[4.670185,"o","e"]
[4.753496,"o","x"]
[4.844121,"o","i"]
[4.941992,"o","t"]
[5.090125,"o","\r\n\u001b[?2004l\r"]
[5.090226,"o","exit\r\n"]
[5.090619,"o",""]
