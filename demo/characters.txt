# A small table of everyday characters.

# Pieces that aren't split, with their strokes
一 1
丨 1
十 2
人 2
亻 2
力 2
又 2
讠 2
口 3
囗 3
女 3
子 3
门 3
氵 3
艹 3
宀 3
辶 3
广 3
大 3
寸 3
马 3
木 4
日 4
月 4
心 4
火 4
水 4
车 4
斤 4
目 5
田 5
禾 5
玉 5
耳 6
言 7

# Characters and their splits
二 ⿱一一
三 ⿳一一一
中 ⿻口丨
从 ⿰人人
众 ⿱人从
古 ⿱十口
叶 ⿰口十
吕 ⿱口口
品 ⿱口⿰口口
回 ⿴囗口
问 ⿵门口
间 ⿵门日
闪 ⿵门人
闻 ⿵门耳
闯 ⿵门马
们 ⿰亻门
因 ⿴囗大
困 ⿴囗木
固 ⿴囗古
国 ⿴囗玉
恩 ⿱因心
烟 ⿰火因
好 ⿰女子
妈 ⿰女马
吗 ⿰口马
如 ⿰女口
姑 ⿰女古
安 ⿱宀女
字 ⿱宀子
宝 ⿱宀玉
案 ⿱安木
李 ⿱木子
杏 ⿱木口
呆 ⿱口木
休 ⿰亻木
保 ⿰亻呆
村 ⿰木寸
对 ⿰又寸
树 ⿲木又寸
双 ⿰又又
床 ⿸广木
林 ⿰木木
森 ⿱木⿰木木
淋 ⿰氵林
焚 ⿱林火
麻 ⿸广林
嘛 ⿰口麻
相 ⿰木目
想 ⿱相心
湘 ⿰氵相
沐 ⿰氵木
澡 ⿰氵⿱品木
明 ⿰日月
朋 ⿰月月
萌 ⿱艹明
昌 ⿱日日
唱 ⿰口昌
晶 ⿱日⿰日日
早 ⿱日十
草 ⿱艹早
时 ⿰日寸
胡 ⿰古月
湖 ⿰氵胡
苦 ⿱艹古
苗 ⿱艹田
男 ⿱田力
思 ⿱田心
加 ⿰力口
架 ⿱加木
和 ⿰禾口
秋 ⿰禾火
愁 ⿱秋心
香 ⿱禾日
炎 ⿱火火
淡 ⿰氵炎
谈 ⿰讠炎
过 ⿺辶寸
连 ⿺辶车
近 ⿺辶斤
莲 ⿱艹连
听 ⿰口斤

# Pieces and their other forms
人 = 亻
水 = 氵
言 = 讠
口 = 囗
