Ghalib
koi umeed bar nahin aati
koi surat nazar nahin aati
maut ka ek din muayyan hai
neend kyun raat bhar nahin aati
