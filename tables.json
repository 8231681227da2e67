{
  "letters": { "ا": "ٱ", "ه": "ة", "ي": "ىی", "ك": "ک", "": "ـ" },
  "prefixes": ["ال", "وال", "بال", "كال", "فال", "لل"],
  "spellings": {
    "dubai": ["دبي", "بدبي", "لدبي", "ودبي"],
    "abu dhabi": ["abudhabi", "أبوظبي", "أبو ظبي", "بأبوظبي"],
    "sharjah": ["الشارقة"],
    "ras al khaimah": ["ras al khaima", "rak", "رأس الخيمة"],
    "uae": ["u.a.e.", "united arab emirates", "الإمارات"],
    "marina": ["مارينا"],
    "hormuz": ["ormuz", "هرمز"],
    "makkah": ["mecca", "مكة"],
    "mohammed": ["mohamed", "mohammad", "muhammad", "محمد"],
    "sheikh": ["shaikh", "sheik", "الشيخ"],
    "abdullah": ["abdulla", "عبدالله", "عبد الله"],
    "hezbollah": ["hizbollah", "hizbullah", "حزب الله"],
    "fire": ["fires", "حريق"],
    "tower": ["towers", "برج", "ببرج"],
    "airport": ["مطار", "بمطار"],
    "earthquake": ["quake", "زلزال"],
    "أمريكا": ["أميركا"],
    "سوريا": ["سورية"],
    "defence": ["defense"],
    "centre": ["center"]
  },
  "common_words": [
    "a an and are as at be by for from has have he her his in into is it its near not of on or",
    "out over s she that the their they this to up was were will with after amid says said",
    "breaking update updated live watch video photos exclusive urgent reuters afp ap wam",
    "في من على إلى عن مع بعد قبل بين خلال حول ضد عند منذ حتى و أو أن لا ما لم لن قد",
    "هذا هذه ذلك التي الذي هو هي",
    "عاجل فيديو صور شاهد مباشر حصري تحديث رويترز وام"
  ],
  "outlets": {
    "Al Jazeera": ["Al Jazeera English", "الجزيرة"],
    "Al Arabiya": ["Al Arabiya English", "العربية"],
    "Al Bayan": ["البيان"],
    "Asharq Al Awsat English": [],
    "Associated Press": [],
    "Emarat Al Youm": ["الإمارات اليوم"],
    "Gulf News": [],
    "Khaleej Times": [],
    "Middle East Eye": [],
    "South China Morning Post": [],
    "WAM": ["Emirates News Agency", "وام", "وكالة أنباء الإمارات"]
  }
}
