// The poems that the tests of whole runs share.

// With a byte-order mark, CR LF, uneven spacing and a variant.
pub const ghazal = "\u{feff}hua kya hai\r\ndawa kya  hai?\r\n\r\nbezar\r\nmajra kia hai"

// It has a rhyme, but no refrain.
pub const plain = "ye manzil\nmera dil\nbezar\nwo mehfil\n"

// --- Ghazals with a refrain

pub const lone_couplet = "hasti apni habab ki si hai\nye numaish sarab ki si hai\n"
pub const later_couplet = "nazuki us ke lab ki kya kahiye\npankhuri ik gulab ki si hai\n"
pub const hasti = "{lone_couplet}\n{later_couplet}"
pub const hasti_with_hay = "{hasti}\nbar bar us ke dar pe jata hun\nhalat ab iztirab ki si hay\n"

pub const hasti_in_two_spellings = """
  hasti apni habab ki si hai
  ye numaish sarab ki si hai
  bar bar us ke dar pe jata hun
  halat ab iztirab ki si hay

  """

pub const nadan = """
  dil-e-nadan tujhe hua kya hai
  aakhir is dard ki dawa kya hai

  ham hain mushtaq aur wo bezar
  ya ilahi ye majra kia hai

  """

pub const nadan_in_urdu = """
  دل ناداں تجھے ہوا کیا ہے
  آخر اس درد کی دوا کیا ہے

  ہم ہیں مشتاق اور وہ بیزار
  یا الٰہی یہ ماجرا کیا ھے؟

  """

pub const nadan_in_devanagari = """
  दिल-ए-नादाँ तुझे हुआ क्या है
  आख़िर इस दर्द की दवा क्या है
  हम हैं मुश्ताक़ और वो बे-ज़ार
  या इलाही ये माजरा क्या है
  हम को उन से वफ़ा की है उम्मीद
  जो नहीं जानते वफ़ा क्या है
  जान तुम पर निसार करता हूँ
  मैं नहीं जानता दुआ क्या है

  """

pub const umeed = """
  koi umeed bar nahin aati
  koi surat nazar nahin aati

  maut ka ek din muayyan hai
  neend kyun raat bhar nahin aati

  """

// Double-spaced under a title, with verse numbers and a zero-width character.
pub const untidy_umeed = [
  "\u{feff}غزل",
  "کوئی امید بر نہیں آتی",
  "کوئی صورت نظر نہیں آتی(۱)",
  "موت کا ایک دن معین ہے",
  "نیند کیوں رات بھر نہیں آتی؟ (۲)",
  "آگے آتی تھی حال دل پہ ہنسی",
  "اب کسی بات پر نہیں\u{200c}آتی۔\r\n",
].join("\r\n\r\n")

// The opening couplet rhymes only for the ear.
pub const bazicha = """
  بازیچۂ اطفال ہے دنیا مرے آگے
  ہوتا ہے شب و روز تماشہ مرے آگے

  اک کھیل ہے اورنگ سلیماں مرے نزدیک
  اک بات ہے اعجاز مسیحا مرے آگے

  ایماں مجھے روکے ہے جو کھینچے ہے مجھے کفر
  کعبہ مرے پیچھے ہے کلیسا مرے آگے

  """

// The third couplet's क़ doesn't rhyme with the others' ज़.
pub const saaz = """
  ये दिल का साज़ है
  ये मेरी आवाज़ है
  कुछ और
  यही तो राज़ है
  कुछ और
  ये मेरा इश्क़ है
  कुछ और
  वही अंदाज़ है

  """

// This poem and the next write one phrase both apart and joined.
pub const liye = """
  دل دکھانے کے لئے
  چھوڑ کے جانے کے لئے
  کچھ اور
  منانے کیلئے

  """

pub const ranjish = """
  رنجش ہی سہی دل ہی دکھانے کے لئے آ
  آ پھر سے مجھے چھوڑ کے جانے کے لئے آ
  کچھ تو مرے پندار محبت کا بھرم رکھ
  تو بھی تو کبھی مجھ کو منانے کیلئے آ

  """

// Its last line is two steps of variants away from the others.
pub const kaiso = """
  gai wo baat ki ho guftagu kaiso
  kahe se kuch na hua phir tu kaiso

  hamare zehn mein is fikr ka hai naam
  na ho wisal to ye aarzu kaiso

  adab hai aur yahi kashmakash
  haya hai aur yahi justaju kyon kar ho

  """

// --- Ghazals with no refrain

pub const chiragh = """
  phir chiragh-e-lala se raushan hue koh o daman
  mujh ko phir naghmon pe uksane laga murgh-e-chaman

  phul hain sahra mein ya pariyan qatar andar qatar
  ude ude nile nile pile pile pairahan

  """

// Only the opening couplet shows that "dil" is a rhyme.
pub const dil = """
  bahut dur hai ab bhi manzil
  ujad hi gai apni mehfil

  kisi ne na puchha kabhi haal
  tadapta raha hai mera dil

  zamana badalta raha roz
  na pighla kabhi bhi tera dil

  ye kaisi sada aa rahi hai
  ye toota hai ab kis ka dil

  wo jis ne bhulaya tha ham ko
  bhar aaya hai ab uska dil

  """

pub const dil_in_urdu = """
  بہت دور ہے اب بھی منزل
  اجڑ ہی گئی اپنی محفل

  کسی نے نہ پوچھا کبھی حال
  تڑپتا رہا ہے مرا دل

  زمانہ بدلتا رہا روز
  نہ پگھلا کبھی بھی ترا دل

  یہ کیسی صدا آ رہی ہے
  یہ ٹوٹا ہے اب کس کا دل

  وہ جس نے بھلایا تھا ہم کو
  بھر آیا ہے پھر اپنا دل

  """

// In this poem and the next two, the letters before the last word share only a mark.
pub const saaf = """
  सुबह हुई
  मौसम साफ़ है
  शाम ढली
  यही तो इश्क़ है
  रात गई
  दिल में दाग़ है

  """

pub const jagat = """
  सुबह हुई
  यही जगत् है
  शाम ढली
  वही महान् है
  रात गई
  बड़ा विद्युत् है
  दिन चढ़ा
  वही वाक् है

  """

pub const ghalat = """
  subh hui
  ye ghalat̤ hai
  sham dhali
  wo maraz̤ hai
  raat gayi
  ye bahs̤ hai

  """

// In this poem and the next, one word comes before the ending, with and without an optional mark.
pub const safar = """
  یہ سفر کیونکَر ہو
  وہ بات کیونکر ہو
  رات گئی
  اب صبح کیونکر ہو

  """

pub const hua = """
  دل ناداں تجھے ہوا کیا ہے
  پھر مرے ساتھ ھُوا کیا ہے
  رات گئی
  کون جانے کہ ہوا کیا ہے

  """

// --- Ghazals whose refrain is mistaken

// Its rhyme word is taken for a refrain.
pub const repeated_rhyme = """
  sab se juda hai mera dil
  kis ne chhua hai tera dil

  raat dhali aur tum na aaye
  jaag raha hai kis ka dil

  """

// Its title puts the couplets out of step.
pub const titled_nadan = """
  Ghazal
  dil-e-nadan tujhe hua kya hai
  aakhir is dard ki dawa kya hai
  ham hain mushtaq aur wo bezar
  ya ilahi ye majra kya  hai?
  jaan tum par nisar karta hun
  main nahin jaanta dua kya hai

  """

// Half of its rhyme words are typed onto the refrain.
pub const joined_umeed = """
  کوئی امید برنہیں آتی
  کوئی صورت نظر نہیں آتی

  موت کا ایک دن معین ہے
  نیند کیوں رات بھرنہیں آتی

  آگے آتی تھی حال دل پہ ہنسی
  اب کسی بات پر نہیں آتی

  """
