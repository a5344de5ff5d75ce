X$# Our rules[en]break ‚Ñ¢ending sêís