دلِ ناداں تجھے ہوا کیا ہے
آخر اس درد کی دوا کیا ہے

ہم ہیں مشتاق اور وہ بیزار
یا الٰہی یہ ماجرا کیاہے؟

میں بھی منہ میں زبان رکھتا ہوں
کاش پوچھو کہ مدعا کیا ھے
