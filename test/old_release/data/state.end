
996558911 12759 21 2 9231
