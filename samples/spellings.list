# Each line has spellings that count as the same. The index uses the first.
ہے = ھے
کیوں کر = کیونکر
hai = hay
