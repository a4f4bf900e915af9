{"version":2,"width":60,"height":12,"env":{"TERM":"xterm-256color"}}
[0.001742,"o","\u001b[?2004h\u001b[1;32m$\u001b[m "]
[0.597768,"o","e"]
[0.677323,"o","h"]
[0.807207,"o","c"]
[1.619102,"o","\b\u001b[K"]
[1.772122,"o","\b\u001b[K"]
[1.844303,"o","c"]
[1.950339,"o","h"]
[2.039479,"o","o"]
[2.156598,"o"," "]
[2.258134,"o","H"]
[2.383684,"o","e"]
[2.454920,"o","l"]
[2.541064,"o","l"]
[2.680511,"o","o"]
[2.778645,"o",","]
[2.925460,"o"," "]
[3.079452,"o","w"]
[3.238174,"o","o"]
[3.339047,"o","r"]
[3.447071,"o","l"]
[3.585925,"o","d"]
[3.689917,"o","\r\n\u001b[?2004l\r"]
[3.690008,"o","Hello, world\r\n\u001b[?2004h\u001b[1;32m$\u001b[m "]
[4.512820,"o","s"]
[4.577198,"o","q"]
[4.680403,"o","e"]
[4.752043,"o"," "]
[4.894474,"o","3"]
[5.024699,"o","\r\n\u001b[?2004l\r"]
[5.025915,"o","bash: sqe: command not found\r\n"]
[5.026190,"o","\u001b[?2004h\u001b[1;32m$\u001b[m "]
[6.584610,"o","e"]
[6.703194,"o","x"]
[6.834637,"o","i"]
[6.943003,"o","t"]
[7.050134,"o","\r\n\u001b[?2004l\r"]
[7.050210,"o","exit\r\n"]
[7.050756,"o",""]
