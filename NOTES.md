# Notes

## Open questions
- **How do tutors hand over their tables?** The spec doesn't say. For now they are CSV files in one folder, which the server reads as it starts.
- **Who may connect?** The spec has no accounts, and the server keeps nothing about a learner. So anyone who can reach the port may ask, and can learn what the dictionary says.

## Rules that must always hold
1. If I apply an explanation's steps to its dictionary form, I get exactly the word that was written.
2. I'm shown every reading that the tutors' tables allow, and none that they don't.
3. A letter that the tables write with two characters, such as ll, is never changed by halves.
4. The word before only changes the order of the readings. It never hides one.
5. The word that I tap is answered before any more work is done on my pages.
6. Every word of my page is answered once, in order, with the listed phrases that it's part of.
