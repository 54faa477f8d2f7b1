÷Ôæxæ<'3OÔ?ˆäna1ÈÊ€6¶¬þœ.p«$ºsÔ