package main

func Example() {
	main()
	// Output:
	// Five records are loaded.
	//   group 3c3b11: avon:17, bath:52, cork:08, derry:3
	//     avon:17 = bath:52, 120: {Numbers:agrees Title:subtitle omitted Authors:agrees Year:agrees}
	//     avon:17 = derry:3, 70: {Numbers:unknown Title:subtitle omitted Authors:agrees Year:agrees}
	//     avon:17 = cork:08, 65: {Numbers:unknown Title:typo Authors:agrees Year:agrees}
	//   group 4dbca7: ely:940
	// A librarian rules on bath:52 and derry:3: different.
	//   group 3c3b11 is retired
	//     now in 3e1d59: avon:17, bath:52, cork:08
	//     now in 731aee: derry:3
	//   group 3e1d59: avon:17, bath:52, cork:08
	//     avon:17 = bath:52, 120: {Numbers:agrees Title:subtitle omitted Authors:agrees Year:agrees}
	//     avon:17 = cork:08, 65: {Numbers:unknown Title:typo Authors:agrees Year:agrees}
	//   group 731aee: derry:3
	// A librarian rules on bath:52 and cork:08: same.
	//   group 3e1d59: avon:17, bath:52, cork:08
	//     bath:52 = cork:08, 131: ruled the same
	//     avon:17 = bath:52, 120: {Numbers:agrees Title:subtitle omitted Authors:agrees Year:agrees}
	// A librarian rules on cork:08 and derry:3: same.
	//   refused: contradiction, given [{cork:08 bath:52 same} {bath:52 derry:3 different}]
	// A librarian asks about avon:17 and derry:3.
	//   70 points: {Numbers:unknown Title:subtitle omitted Authors:agrees Year:agrees}
	//   ruled apart
	//     by the ruling on bath:52 and derry:3
	// Another Emma arrives, and a librarian looks for something to rule on.
	//   weak link: is ely:940 the same as fife:61? 70 points: {Numbers:unknown Title:agrees Authors:agrees Year:adjacent}
	// The librarian answers that they're the same.
	//   0 questions are left
	// A record is removed, and someone follows a link to the very first group.
	//   group 3c3b11 is retired
	//     now in 3a1234: bath:52, cork:08
	//     now in 731aee: derry:3
	//     removed: avon:17
}
